# Reviews

## 2027-01-09, of 398ea8c

I drove the built page in Chromium, and found two bugs. "The ball" below is a new night at 10 km/s
with this sheet, all accepted. It gives a circle of 100.0 km.

    observer,north_km,saw,predicted,vanished,returned,error_s,remarks
    Ann,0,blink,02:00:30,02:00:25,02:00:35,0.02,
    Bo,30,blink,02:00:30,02:00:26,02:00:34,0.02,
    Cy,-40,blink,02:00:30,02:00:27,02:00:33,0.02,
    Ed,-30,blink,02:00:30,02:00:26,02:00:34,0.02,

### Bugs, worst first

**1. Ditto marks in pasted remarks lose a report, with no warning.**

- **Input:** on a new night at 10 km/s, paste this with a tab for each comma, and accept every report.
  Bo's and Mo's remarks are each a ditto mark.

      observer,north_km,saw,predicted,vanished,returned,error_s,remarks
      Ann,0,blink,02:00:30,02:00:25,02:00:35,0.02,
      Bo,30,blink,02:00:30,02:00:26,02:00:34,0.02,"
      Mo,45,miss,,,,,"
      Cy,-40,blink,02:00:30,02:00:27,02:00:33,0.02,
      Ed,-30,blink,02:00:30,02:00:26,02:00:34,0.02,

- **Right answer:** five reports and a flag for Mo's miss, as with `ok` for each mark, or else a
  refusal or warning that names the line. The text can also be read as one quoted cell. But the page
  takes unescaped quotes in pasted cells, such as `8" scope`, and README.md says that a sheet's
  warning names each row that's left out.
- **What it did:** it said only "4 reports added." Mo isn't in the queue, his row is Bo's remark, and
  the outcome is 100.0 km with no flag. A blink is lost in the same way. So are both later rows if
  Ann's remark is `"Seeing was poor` and, two rows down, Cy's is `used my 8"`. I wrote the text by
  hand, since there's no spreadsheet here to copy from.

**2. The right correction for a clock that's 12 or 13 hours out leaves its line a day away.**

- **Input:** on the ball, add `Di,14,blink,02:00:30,15:00:25.2,15:00:34.8,0.02,`. Her clock was on
  New Zealand's summer time, 13 hours ahead. Type the known correction `-46800`, and accept it.
- **Right answer:** "on time", "Agrees with the others" and an outcome of 100.0 km. The page says
  "Accept adds −46800.00 s to both times", which makes them 02:00:25.2 and 02:00:34.8, exactly on the
  ball. A clock that's one hour ahead, with `-3600`, does come out so.
- **What it did:** "Plausible length, wrong time" and "86400.00 s early". Once she's accepted, the
  outcome is "No outline", and every row has dashes. `39600` works in its place. A slip between a.m.
  and p.m. fails too, if the star vanished after the predicted time:
  `Di,48,blink,02:00:30,14:00:30.1,14:00:32.9,0.02,` with `-43200` is "86398.50 s early", and should
  be 1.50 s late.

### For the owner to decide

Each of these looks deliberate, and I saw each happen. Gus's blinks are predicted for 02:00:30.

- **The table is blank when one accepted line is very wrong.** With five exact lines, accept Gus at
  14 km S with a clock that's a minute late. There's no outline, so every Length and Time is a dash,
  though the other five could measure his. That's the report that the columns were meant to find.
- **A re-sent report can still be judged by its earlier self,** if two of its name, track and times
  change. Beside Ann, Bo and Cy, Di's 140 km line at 14 km N is "Too long", where they predict 96.0 km.
  Send it again at 14.1 km N, returning 0.01 s later. It's added with no warning, and "the others"
  predict 115.3 km and are "too loose to test it".
- **A wild waiting line isn't set aside if a review has only four other lines,** and README.md gives
  no such limit. Beside Ann, Bo and Cy, leave Gus waiting with a 200 km line at 14 km S. Di's exact
  96 km line at 14 km N is then "40.1 km shorter", and Gus isn't named.
- **One speed for every site can make a ball look oval, and the outcome doesn't warn of it.** With the
  star at 06 30 00 and +20 00 00 on 2027-01-09, the points are 35, −100 at 04:00:00 and 35, −130 at
  04:16:40. Exact timings of a 100 km ball, from nine sites near the second, give a long axis of
  104.7 ± 1.7 km at a position angle of 106° ± 15°. Sites near the first give 100.0 km and "None".
- **A report can land in another asteroid's night.** Edit a report, start a new night in a second
  tab, and save the form. The report is added to the new night, with no warning.
- **Work can be out of reach.** A save that's cut short gives way to the example, and no button gets
  it back. A night that an example replaced can't be had after a reload, though the dialog does say to
  save it first. Mending only a timing error forgets a known correction, unless that's undone.

### Tried, with nothing wrong

- **The four proved rules,** with a miss on an outline's edge and a meter to each side, tracks a meter
  apart, just two trusted clocks, and a key in the middle of a drag.
- **Sites,** against my own model of the Earth. Ellipses came back with their axes and position angles,
  also across midnight and the date line.
- **Sheets** with a byte-order mark, CRLF, inch marks, commas, markup and the same rows twice.
- **Saving,** with a file saved and opened, one cut short, one with no version, undo and redo of a
  replaced night, and decisions in two tabs.
- **Keys** in dialogs, menus and fields, and Enter held down on Accept and Delete.
- **Size.** 150 random nights at the limits of speed, track, error and correction gave no panic or NaN.
  With 1,000 reports, no step took over 1.2 s. The table was readable at 360 and 1024 pixels, and
  scrolling reached all of 300 rows.
