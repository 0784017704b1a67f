# Reviews

## 2027-01-07, at 493b84c

Two bugs were found, and both lose readings. None was found in the forecast's arithmetic.

Everything was tried on the built program, in a terminal. Below, a reading is its height, air, dew
point, direction and speed, in m, °C and km/h, typed with Enter after each number. "README's day" is
the worksheet in README.md's picture, whose hours are 09:00 14, 12:00 21, 15:00 24 and 19:00 16.

### What was tried, and was right

- 500 random worksheets with many ties, against a separate model in exact fractions. The briefings'
  hourly heights and climbs, starts, ends and gaps all agreed, on both days.
- 80 runs of 400 random keys and numbers at the ends of their ranges, at four screen sizes: no panic.
- Odd numbers (`−5`, `1,5`, `1e1`, `FL65`, 40 digits, pasted tabs and escapes) are refused with a reason.
- A file that's empty, cut short or doubled is reported. So is one that's a link out of its folder, a
  second copy through a linked folder, and the program piped into itself. If the folder is moved while
  it's open, the worksheet is printed.
- The last edit survives SIGTERM, SIGHUP and a closed terminal. 2,000 edits are all undone.
- The largest worksheet, of 20,501 readings, takes under 0.2 s a step.

### Bugs

**1. Adding readings one after another silently overwrites existing ones, unless each is the highest
so far.**

- Input: README's ceiling and hours, with the readings `150 12 10 240 5`, `1000 11 6 260 70`,
  `2000 4 1 270 30` and `3000 2 -12 280 45`. On the Add row, type `500 14 8 250 15`, and go straight on
  with `1500 8 3 265 25`.
- Right answer: six readings and "usable to 818 m", under the 70 km/h wind, as when the cursor is moved
  back to Add between the two. Or else a warning. Typing straight on is how README.md adds readings,
  and rule 7 of NOTES.md says that what's entered is never lost without the user being told.
- What it did: the 1500 m reading replaced the 1000 m one, on the screen and in the file, with no
  message. The wind cap went with it, and the forecast was "10:15 to 15:45, usable to 1800 m".
- Likewise on a blank form: type README's ground, and then its other four readings from the top down.
  Only 150, 500 and 1000 m are left, with "height unknown".
- Someone who watches the cursor can see it on the old row, and `z` undoes edits until the program ends.
  Someone who's copying from a printed sounding gets no sign.

**2. If the day's file is replaced or removed while it's open, readings are lost with no message.**

- Input: type in README's readings and hours, and press `s`. While the program is open, replace
  `2027-06-12.json` with one that has only the first two readings, as a restore or a synced folder
  might. Press `s`, and then `q`.
- Right answer: the five readings are in the file, or the user is told that they aren't (rule 7).
- What it did: it showed "briefing saved", and exited with 0 and no message. The file had two readings,
  beside a briefing made from five.
- If both of the day's files are deleted instead, the title still says "briefing saved", and `q` exits
  with 0, no message and an empty folder.
- It goes the other way too. Open README's day, replace its file with one whose ceiling is 900, and
  edit the ground's temperature. The file's ceiling is silently 1800 again. A replacement that can't be
  read, `{"ceiling": 9`, is also overwritten, which rule 7 says never happens.

### For the owner to decide

These look deliberate, but could mislead a pilot. Each was seen.

1. **Should the briefing's Wind count the speeds that are filled in?** With `150 12 10 240 5`, 4 °C and
   60 km/h at 2000 m, and 23 °C at 14:00, that hour has Usable 1663, Limit "wind" and Wind "240/5". The
   program itself puts the wind there at 50 km/h. The briefing's notes say that only entered speeds
   count. README.md didn't, and now does.
2. **Should there be a caution when the usable height is above the last wind speed?** With
   `150 12 10 240 30`, 11 °C and 49 km/h at 500 m, -8 °C and no speed at 3000 m, and 26 °C at 14:00, it's
   "usable to 2150 m". Nothing says that the wind above 500 m is unknown.
3. **Should the chart show the strongest wind in a row?** It has the lowest reading's, even if that's
   blank. At 80 by 24, with readings up to 3000 m, 70 km/h at 300 m was hidden by 5 at 150 m, and 90 at
   2000 m by a blank at 1900 m. The strongest wind on the chart was 45.
4. **Should a warm night or a small dip end the day?** Add 00:00 26 and 06:00 12 to README's day, and
   it's "00:00 or before to 00:30, usable to 1800 m", with 4.0 m/s at midnight, no lift by day and no
   caution. With the hours 09:00 14, 12:00 24, 13:00 22.4 and 16:00 22.4, the day ends at 12:45.
5. **Should saturated air aloft cap the usable height?** With `150 12 12`, `500 9 9`, `1000 6 6`,
   `3000 -8 -12` and 24 °C at 14:00, it's usable to 5413 ft (1650 m), through what may be cloud. There
   are cautions.
6. **Should a limit act as it's shown in feet and knots?** A limit typed as 50 km/h shows as 27 kt, and
   27 kt at the ground is then "too windy to soar". A ceiling 984 ft above the ground is "airspace too
   low to soar", though the same briefing says that the day needs "at least 984 ft".

## 2027-01-07, at d5ae70c

This one looked where the review above didn't, and uses its terms. It found one small bug, and no wrong
number in a forecast. The code hasn't changed since that review, so its two bugs are still open, and
both are worse than this one.

### What was tried, and was right

- 600 random worksheets typed in feet and knots, half of them in °F, against a separate model in exact
  fractions. The screen's hourly numbers, the briefing's three tables (with Limit, Wind and Change) and
  the summaries of the days that can be soared all agreed.
- Today's date under ten settings of `TZ`. Odd dates and folder names, a linked `worksheets`, and three
  copies at once in folders inside one another.
- A file with a misspelt, extra or repeated key, unsorted heights, or 23 or 25 hours is reported and
  left alone. So are another program's JSON, and a pipe or a folder in a file's place.
- A save that the disk refuses is shown and tried again. The worksheet that's printed at the end opens
  again. So did the folder after each of 60 `kill -9`s around a save.
- Keys after `q` change nothing, and a held key doesn't put off the save. A paste of several lines, or
  of a million digits, is refused at once. 1,600 resizes among random keys, down to 0 by 0: no panic.

### Bug

**An edit made just before Ctrl-Z isn't saved for as long as the program is suspended.**

- Input: open README's day from a shell. Type `140` and Enter on the ground's height, and press Ctrl-Z
  a tenth of a second later.
- Right answer: the file has 140. NOTES.md says that an edit is saved within 200 ms, and README.md that
  the worksheet is saved as you go.
- What it did: the file still had 150 six seconds later, with no message. After `kill -9` the edit was
  gone for good.
- It takes a quick hand, and the edit is saved after `fg`, a plain `kill` or closing the terminal. So
  the harm is a copy of the file that's made meanwhile, or a `kill -9` or power cut.

### For the owner to decide

An owner could have wanted each of these, but they could mislead or lose an entry. Each was seen.

1. **Should a day be written off when only its morning was entered?** With README's readings and just
   the hours 09:00 14 and 10:00 16, it's "too weak to soar, usable to 407 m". With 08:00 10 and
   09:00 12 it's "no usable lift". The ground is still warming, and there's no caution. A day that can be
   soared says "or later" in that case.
2. **Should it notice midnight?** Left open into 8 January, it stayed on the 7th. New readings replaced
   the 7th's, and `s` replaced its briefing with one that was headed 2027-01-07. The date in the title is
   the only sign, which matters on a club computer that's never turned off.
3. **Should a word that starts with a command letter run the command?** The rest of the word is refused,
   so it looks as if nothing happened.
   - `unl` (unlimited) as the ceiling switches to feet. Esc and `3000` then gives 914 m.
   - `zero` as a speed, after a direction of `180`, undoes the 180 and moves back. Esc and `0` then
     makes the direction 000, and leaves the speed as it was.
   - `sw` as a direction replaces the saved briefing, and the `w` clears the message that says so.
   - `xx` on a height removes two readings.
4. **Should these keys lead to a filled cell, where the next number replaces it with no message?** They
   are like bug 1 of the review above, and `z` undoes them. On README's day:
   - Shift-Tab goes forward, as Tab does. From the dew point, Shift-Tab and `11` changed 09:00.
   - Enter from the ceiling skips the wind limit beside it. `1800` and then `40` put the ground at 40 m.
   - Left doesn't move within a number. `13`, Left, `4` as the ground's air put the ground at 4 m.
5. **Should a height be refused if it's shown the same as another?** In feet, README's 1000 m is 3280.
   Adding `3280 20` is accepted, where 1000 is refused in metres. The briefing then lists 3280 ft twice,
   at 20.0 and 11.0 °C, and the day is usable to 2628 ft instead of 5905.
6. **Should a day's file be allowed to be a link within its folder?** It opens, but every save fails
   with "access is denied", though the file can be written. The worksheet is printed at the end.
