# Reviews

Bugs 1 to 4 below have since been fixed, and so has the blank table. README.md says what holds today.

## 2027-01-09, of 398ea8c

I drove the built page in Chromium, and found two bugs. "The ball" below is a new night at 10 km/s
with this sheet, all accepted. It gives a circle of 100.0 km.

    observer,north_km,saw,predicted,vanished,returned,error_s,remarks
    Ann,0,blink,02:00:30,02:00:25,02:00:35,0.02,
    Bo,30,blink,02:00:30,02:00:26,02:00:34,0.02,
    Cy,-40,blink,02:00:30,02:00:27,02:00:33,0.02,
    Ed,-30,blink,02:00:30,02:00:26,02:00:34,0.02,

### Bugs, worst first

**1. Ditto marks in pasted remarks lose a report, with no warning.**

- **Input:** on a new night at 10 km/s, paste this with a tab for each comma, and accept every report.
  Bo's and Mo's remarks are each a ditto mark.

      observer,north_km,saw,predicted,vanished,returned,error_s,remarks
      Ann,0,blink,02:00:30,02:00:25,02:00:35,0.02,
      Bo,30,blink,02:00:30,02:00:26,02:00:34,0.02,"
      Mo,45,miss,,,,,"
      Cy,-40,blink,02:00:30,02:00:27,02:00:33,0.02,
      Ed,-30,blink,02:00:30,02:00:26,02:00:34,0.02,

- **Right answer:** five reports and a flag for Mo's miss, as with `ok` for each mark, or else a
  refusal or warning that names the line. The text can also be read as one quoted cell. But the page
  takes unescaped quotes in pasted cells, such as `8" scope`, and README.md says that a sheet's
  warning names each row that's left out.
- **What it did:** it said only "4 reports added." Mo isn't in the queue, his row is Bo's remark, and
  the outcome is 100.0 km with no flag. A blink is lost in the same way. So are both later rows if
  Ann's remark is `"Seeing was poor` and, two rows down, Cy's is `used my 8"`. I wrote the text by
  hand, since there's no spreadsheet here to copy from.

**2. The right correction for a clock that's 12 or 13 hours out leaves its line a day away.**

- **Input:** on the ball, add `Di,14,blink,02:00:30,15:00:25.2,15:00:34.8,0.02,`. Her clock was on
  New Zealand's summer time, 13 hours ahead. Type the known correction `-46800`, and accept it.
- **Right answer:** "on time", "Agrees with the others" and an outcome of 100.0 km. The page says
  "Accept adds −46800.00 s to both times", which makes them 02:00:25.2 and 02:00:34.8, exactly on the
  ball. A clock that's one hour ahead, with `-3600`, does come out so.
- **What it did:** "Plausible length, wrong time" and "86400.00 s early". Once she's accepted, the
  outcome is "No outline", and every row has dashes. `39600` works in its place. A slip between a.m.
  and p.m. fails too, if the star vanished after the predicted time:
  `Di,48,blink,02:00:30,14:00:30.1,14:00:32.9,0.02,` with `-43200` is "86398.50 s early", and should
  be 1.50 s late.

### For the owner to decide

Each of these looks deliberate, and I saw each happen. Gus's blinks are predicted for 02:00:30.

- **The table is blank when one accepted line is very wrong.** With five exact lines, accept Gus at
  14 km S with a clock that's a minute late. There's no outline, so every Length and Time is a dash,
  though the other five could measure his. That's the report that the columns were meant to find.
- **A re-sent report can still be judged by its earlier self,** if two of its name, track and times
  change. Beside Ann, Bo and Cy, Di's 140 km line at 14 km N is "Too long", where they predict 96.0 km.
  Send it again at 14.1 km N, returning 0.01 s later. It's added with no warning, and "the others"
  predict 115.3 km and are "too loose to test it".
- **A wild waiting line isn't set aside if a review has only four other lines,** and README.md gives
  no such limit. Beside Ann, Bo and Cy, leave Gus waiting with a 200 km line at 14 km S. Di's exact
  96 km line at 14 km N is then "40.1 km shorter", and Gus isn't named.
- **One speed for every site can make a ball look oval, and the outcome doesn't warn of it.** With the
  star at 06 30 00 and +20 00 00 on 2027-01-09, the points are 35, −100 at 04:00:00 and 35, −130 at
  04:16:40. Exact timings of a 100 km ball, from nine sites near the second, give a long axis of
  104.7 ± 1.7 km at a position angle of 106° ± 15°. Sites near the first give 100.0 km and "None".
- **A report can land in another asteroid's night.** Edit a report, start a new night in a second
  tab, and save the form. The report is added to the new night, with no warning.
- **Work can be out of reach.** A save that's cut short gives way to the example, and no button gets
  it back. A night that an example replaced can't be had after a reload, though the dialog does say to
  save it first. Mending only a timing error forgets a known correction, unless that's undone.

### Tried, with nothing wrong

- **The four proved rules,** with a miss on an outline's edge and a meter to each side, tracks a meter
  apart, just two trusted clocks, and a key in the middle of a drag.
- **Sites,** against my own model of the Earth. Ellipses came back with their axes and position angles,
  also across midnight and the date line.
- **Sheets** with a byte-order mark, CRLF, inch marks, commas, markup and the same rows twice.
- **Saving,** with a file saved and opened, one cut short, one with no version, undo and redo of a
  replaced night, and decisions in two tabs.
- **Keys** in dialogs, menus and fields, and Enter held down on Accept and Delete.
- **Size.** 150 random nights at the limits of speed, track, error and correction gave no panic or NaN.
  With 1,000 reports, no step took over 1.2 s. The table was readable at 360 and 1024 pixels, and
  scrolling reached all of 300 rows.

## 2027-01-09, a second review, of daba820

The code is as it was for the review above, so its two bugs stand, and the numbers go on from them. I
drove the built page in Chromium, looking mostly at verdicts beside bad reports, and found two more.

### Bugs, worst first

**3. A wildly wrong line gets a green "Agrees with the others".**

- **Input:** on a new night at 10 km/s, add this sheet and review Di. The first three are honest lines
  across the north of the 100 km ball, with each end within 1 km of its edge.

      observer,north_km,saw,predicted,vanished,returned,error_s,remarks
      Ann,45,blink,02:00:30,02:00:27.8,02:00:32.2,0.02,
      Bo,35,blink,02:00:30,02:00:26.5,02:00:33.5,0.02,
      Cy,25,blink,02:00:30,02:00:25.58,02:00:34.42,0.02,
      Di,30,blink,02:00:30,02:00:29.95,02:00:30.05,0.02,

- **Right answer:** "Too short for the outline", as it is when the three are exact. Di's line is 1 km
  long, and 5 km to either side of her the lines are 70 and 88 km. Failing that, it should be "The
  others are too loose to test it", which the page has for when "nearly any line would pass".
  README.md does say how the bumps are sized, but no owner would call this agreement.
- **What it did:** "Agrees with the others. Its line is 1.0 km long, where the others predict 79.8 km.
  That's within what timing errors and a bumpy edge allow." The needle is near the middle of the green
  band, whether the three are waiting or accepted. Di also agrees with a 200 km line (02:00:20 to
  02:00:40), and with a clock that's 10 s late (02:00:36 to 02:00:44).
- **How often:** I made 800 nights of three to six honest lines on a ball with 2 km bumps, half of them
  with tracks on one side only. Among those went a line with a tenth of its true length. It agreed on
  37 nights. On 14 of them the others predicted 80 km or more, and five of those had six other lines.

**4. A waiting line on a far-off track isn't set aside, and good lines are named in its place.**

- **Input:** on a new night at 5 km/s, add this sheet and review Di. They're exact lines of a 5 km
  ball, but Gus's track of −0.7 km was typed in meters.

      observer,north_km,saw,predicted,vanished,returned,error_s,remarks
      Ann,0,blink,02:00:30,02:00:29.5,02:00:30.5,0.02,
      Bo,1.5,blink,02:00:30,02:00:29.6,02:00:30.4,0.02,
      Cy,-2,blink,02:00:30,02:00:29.7,02:00:30.3,0.02,
      Di,0.7,blink,02:00:30,02:00:29.52,02:00:30.48,0.02,
      Ed,-1.5,blink,02:00:30,02:00:29.6,02:00:30.4,0.02,
      Flo,2,blink,02:00:30,02:00:29.7,02:00:30.3,0.02,
      Gus,-700,blink,02:00:30,02:00:29.52,02:00:30.48,0.02,

- **Right answer:** "Agrees with the others", with Gus's line set aside, as it is with Gus at −7, −70
  or −300. README.md says that a waiting line that's over three standard errors from the others is set
  aside and named, and Gus's own review is "A blink outside the outline".
- **What it did:** "Nothing to judge it by", and "Far from the rest, and set aside until reviewed:
  Ann's line and Cy's line." All six good reviews have no outline and blame one or two exact lines.
  None names Gus. It's the same at −400, and for a 20 km ball with a track 2,800 km out.
- **With sites too.** Under Meseta's prediction, I gave a 5 km ball seven sites and errors of 0.005 s.
  Typing one latitude as 47.1937 for 41.1937 left Di with no outline, and named a good line along with
  that site's clock. With errors of 0.02 s, even 41.937, which is 70 km out, left her with no outline.

### For the owner to decide

I saw each of these happen. Here the ball also has Di's exact line at 14 km N.

- **A miss between two accepted blinks can be called clear.** Add exact lines at 40 and 48 km N, and
  accept a 10 km line at 53 km N. A miss at 52.5 km N is "A miss that clears the outline". The note
  says that the outline uses that line and "stops short of" the miss, and nothing says that they clash.
- **The note says that an offset line "fits", whatever its length.** Allow the offset of a 50 km line
  at 14 km S that's 2 s late. The table has "46.0 km shorter", and the note has "It fits if slid by
  −2.00 s."
- **A sheet can drop cells with no warning.** A row that says `miss` and has a blink's times is taken as
  a clear miss. The remark in `Mo,14,miss,thin cloud so not sure` is lost. So is a column that's headed
  `remark` or `correction_s`, and the second of two pairs of `vanished` and `returned`.

### Tried, with nothing wrong

- **The table:** the ticket's ball, sorting by each of the eight columns, and its cards on a phone.
- **Saving:** full storage, which gets a notice, and a tab that was frozen or reached by Back while
  another changed the night. Predictions dated in the years 1 and 9999 came back unchanged.
- **Sheets** with semicolons, bare carriage returns, a leading blank line, a second heading, a name
  that starts with a quote, line breaks in cells, and numbers too large for 64 bits.
- **Two waiting clocks** that are both 18 s late, on neighboring tracks. Both were set aside.
- **Keys and drags:** Caps Lock, Ctrl and Alt, undo after the last decision, and a drag at three
  window sizes.
- **1,000 reports with sites.** Pasting and adding them took 3.5 s. A decision, a reload, the outcome
  and a new prediction each took under 1 s.
