import test_tabs { css, open_tab }
import ../reading { drawn_axes, drawn_segment, readings, saved_night, under_review }
import ../rules/ball { accept_all, ball, ball_lines, blink, miss, night_of, settled_ball }
import ../rules/occultation { Occultation }
import ../rules/prairie { prairie }
import ../steps { choose_from_menu, fill_in_prairie, open_night }

with test_tabs

// Sliding each of the ball's lines by 1.5 km for each km north keeps its area, doubles one axis and
// halves the other. The long one then rises by 1 in 2, which is 26.6°.
fn leaning() -> Occultation {
  var night = Occultation("Leaning", 10_000)
  night.add(blink("Ann", 0, -5000, 5000))
  night.add(blink("Bo", 30, 500, 8500))
  night.add(blink("Cy", -40, -8000, -2000))  // This clock is 1 s ahead.
  night.add(miss("Di", 62))
  night.add(miss("Ed", -48))
  night
}

test "the outline appears with the third accepted line, and the last decision shows it" {
  tab = open_night(leaning())
  for step in ["Accept", "Accept", "Outcome"] { tab.click(step) }
  expect tab.is_visible("No outline") and tab.count(css(".plot ellipse, .summary dd")) == 0

  for step in ["Review", "Allow offset", "Accept", "Reject"] { tab.click(step) }
  expect tab.texts(css(".summary b")) == ["100.0 km", "200.0 km", "50.0 km", "27°"]
  expect drawn_axes(tab) == [200, 50]
  expect tab.attribute(css(".outline"), "transform")?.starts_with("rotate(-26.56") == true
  expect drawn_segment(tab, ".offset .chord") == [-90, -30, -40]
  expect tab.texts(css(".note li")) == [
    "There’s no outline without each of these: Ann, Bo and Cy.",
    "It stops short of Di, who saw no blink.",
    "Rejected: Ed.",
    "Cy’s clock was offset, so that line counts by its length alone. It fits if slid by −1.00 s.",
  ]
}

test "a crossed miss is flagged on the outcome, in its table and in the copied note" {
  tab = open_night(leaning())
  for step in ["Accept", "Accept", "Allow offset", "Accept", "Accept", "Copy the note"] {
    tab.click(step)
  }

  flag = "The outline crosses Ed’s accepted miss, at 48 km S."
  expect tab.texts(css(".flag")) == [flag]
  expect tab.is_visible("Flagged: a miss 2.0 km inside")
    and tab.is_visible("Nearest miss, 12.0 km clear")
  copied = tab.copied() else panic("nothing was copied")
  expect copied.contains("FLAG: {flag}") and copied.contains("Long axis: 200.0 km ± ")
  tab.click("Ed")
  expect under_review(tab) == "Ed"
}

test "the table says how much the outcome would change without a line" {
  // Without Ann, who alone says that the middle bulges, the diameter is 100 km.
  var night = night_of(ball_lines(count: 6))
  night.amend(1, blink("Ann", 0, -7000, 7000))
  accept_all(edit night)
  tab = open_night(night)
  tab.click("Outcome")
  diameter = tab.texts(css(".summary b"))[0].replace(" km", "").to_float() else panic("no size")
  row = tab.texts(css("tbody tr")).first_where(it => it.contains("Ann")) else panic("no row")
  expect row.contains("{(diameter - 100.0).to_fixed(1)} km less")
  expect tab.has_text(css(".note"), "without any one of these: Ann")
}

test "a ball is given no tilt" {
  var night = ball()
  accept_all(edit night)
  tab = open_night(night)
  tab.click("Outcome")
  expect tab.texts(css(".summary b")) == ["100.0 km", "100.0 km", "100.0 km", "None"]
  expect tab.texts(css(".note li"))
    == ["It uses these, but could spare any one: Ann, Bo, Cy, Di and Ed."]
}

test "the note names a known correction, and the reports that don't count yet" {
  var night = leaning()
  for (id, correction) in [(1, 0), (2, 0), (3, -1000)] { night.decide(id, :accepted(correction)) }
  tab = open_night(night)
  tab.click("Outcome")
  expect tab.is_visible("Size and shape so far") and drawn_axes(tab) == [200, 50]
  expect tab.texts(css(".note li"))[1..]
    == ["Not counted until reviewed: Di and Ed.", "Cy’s times are corrected by −1.00 s."]
}

test "the note says how far an offset line is slid, whatever its length" {
  tab = open_night(settled_ball([blink("Gus", -14, -500, 4500)]))
  tab.click("Allow offset")
  expect readings(tab).has("Gus: 46.0 km shorter, 2.00 s late")
  expect tab.has_text(css(".note"), "It fits if slid by −2.00 s.")
}

test "one line through the middle and two at the very edges give the ball" {
  var night = Occultation("Ball", 10_000)
  night.add(blink("Ann", 0, -5000, 5000))
  night.add(blink("Bo", 49.96, -200, 200))
  night.add(blink("Cy", -49.96, -200, 200))
  accept_all(edit night)
  tab = open_night(night)
  tab.click("Outcome")
  expect tab.texts(css(".summary b")) == ["100.0 km", "100.0 km", "100.0 km", "None"]
}

test "an outcome with no outline doesn't say that it rests on anything, or is ready" {
  tab = open_night(leaning())
  for step in ["Accept", "Accept", "Outcome"] { tab.click(step) }
  rest = "Reports that are waiting or rejected don’t count."
  expect tab.texts(css(".basis")) == ["There’s no outline from 2 accepted lines. {rest}"]
  expect tab.texts(css("tbody td")).count(it => it == "Accepted, but there’s no outline") == 2

  for step in ["Review", "Allow offset", "Outcome"] { tab.click(step) }
  expect tab.texts(css(".basis")) == ["The outcome rests on 3 accepted lines. {rest}"]
}

const prairie_shape: List<Text> = ["98.1 km", "120.1 km", "80.1 km", "79°", "40°"]

test "the prairie's outcome has a position angle, in the note too, after a reload and from a file" {
  set_time_limit(120s)
  tab = open_night(prairie())
  for step in ["Outcome", "Copy the note", "Night", "Save as a file"] { tab.click(step) }
  expect tab.texts(css(".summary b")) == prairie_shape and tab.count(css(".flag")) == 0
  errors = tab.texts(css(".summary dd small"))
  expect errors[4] == errors[3]
    and tab.copied()?.contains("\nPosition angle: 40° {errors[3]}\n") == true

  other = open_tab("/", browser: "laptop")
  other.add_file("prairie.json", "application/json", tab.downloads()[0].body)
  choose_from_menu(other, "Open a file or an example…")
  other.type(css("input[type=file]"), "prairie.json")
  expect other.is_visible("5 of 5 decided") and saved_night(other) == prairie()
  other.reload()
  other.click("Outcome")
  expect other.texts(css(".summary b")) == prairie_shape
}

// The prairie with its tracks typed, as the page saved it before there were predictions.
const saved_earlier = `{"stet_version":2,"name":"The prairie","speed":9228,"reports":[`
  + `{"id":1,"seen":{"observer":"Ann","track":0,"sighting":{"blink":{"predicted":14400000,`
  + `"vanished":14395620,"duration":8760,"margin":20}},"remarks":""},"decision":{"accepted":0}},`
  + `{"id":2,"seen":{"observer":"Bo","track":29536,"sighting":{"blink":{"predicted":14416697,`
  + `"vanished":14413230,"duration":7600,"margin":20}},"remarks":""},"decision":{"accepted":0}},`
  + `{"id":3,"seen":{"observer":"Cy","track":-42584,"sighting":{"blink":{"predicted":14435916,`
  + `"vanished":14432380,"duration":6120,"margin":20}},"remarks":""},"decision":{"accepted":0}},`
  + `{"id":4,"seen":{"observer":"Di","track":18247,"sighting":{"blink":{"predicted":14448910,`
  + `"vanished":14444940,"duration":8350,"margin":20}},"remarks":""},"decision":{"accepted":0}},`
  + `{"id":5,"seen":{"observer":"Mo","track":74361,"sighting":"miss","remarks":""},`
  + `"decision":{"accepted":0}}],"next_id":6}`

test "a night that was saved earlier has a position angle just while it has a prediction" {
  set_time_limit(120s)
  tab = open_tab("/")
  tab.store(:local, "night", saved_earlier)
  tab.reload()
  tab.click("Outcome")
  expect tab.texts(css(".summary b")) == prairie_shape[..4]

  choose_from_menu(tab, "Add a prediction…")
  fill_in_prairie(tab)
  expect tab.has_text(css("dialog .warning"), "those of Ann, Bo, Cy, Di and Mo.")
  tab.click("Save")
  expect tab.texts(css(".summary b")) == prairie_shape

  for step in ["Night", "Change the prediction…", "It has a prediction", "Save"] { tab.click(step) }
  expect tab.texts(css(".summary b")) == prairie_shape[..4]
  expect tab.stored(:local, "night") == saved_earlier
}
