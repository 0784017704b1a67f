# Morning Thermal Worksheet

This is a gliding forecaster's form for the terminal. You enter the morning's temperature, dew point
and wind at several heights, and the ground temperatures that you expect. It gives the start, height
and end of the day's rising air, how fast it climbs, and the same for a day that's 2 °C cooler. The
chart and the forecast follow each key, and one key saves a briefing to pin up or mail.

## From a blank form to a briefing

Build the program and start it, on a terminal of at least 80 columns by 24 rows:

    stet build
    tmp/main club --date 2027-06-12

That opens 12 June 2027, and keeps its files in the folder `club`. With no arguments, it opens today,
in the folder `worksheets`.

1. Type these readings, with Enter after each number. Each has a height in metres above sea level, the
   air's temperature and dew point in °C, and the wind's direction and its speed in km/h. The first is
   the ground.

        150  12   10  240   5
        500  14    8  250  15
       1000  11    6  260  20
       2000   4    1  270  30
       3000   2  -12  280  45

2. Press Tab, which takes you to the ground temperature at 09:00. Enter goes on by an hour, and the
   hours that you skip are filled in. Type `14` and press Enter three times, `21` and Enter three
   times, `24` and Enter four times, and `16` and Enter.
3. Press Tab, which takes you to the airspace ceiling. Type `1800` and press Enter.
4. Press `s` to save the briefing. The screen now looks like this:

```text
Morning Thermal Worksheet for 2027-06-12                          briefing saved
Expected       10:15 to 15:45, usable to 1800 m
2 °C cooler    11:00 to 15:45, usable to 1650 m
╭ Readings, in m above sea level ──────────╮       dew air bubble 15:00     km/h
│        Height Air °C Dew °C   From   km/h│  3000┤ ⠈⠒⢄⡀    ⠘⡄              → 45
│Ceiling   1800           Wind limit     50│      │    ⠈⠒⢄⡀  ⢱
│Ground     150   12.0   10.0    240      5│  1900┤cloud~~⠈⠒⢄⠈⢦⡀~~~~~~~~~~~ → 30
│           500   14.0    8.0    250     15│  1800┤╌╌╌╌╌╌╌╌╌⠈⢆⠈⠪⡢⡀╌╌ceiling
│          1000   11.0    6.0    260     20│      │          ⠈⢆ ⠑⢌⠢⡀
│          2000    4.0    1.0    270     30│  1000┤           ⠈⢢ ⠈⢢⠈⠑⢄      → 20
│          3000    2.0  -12.0    280     45│   500┤             ⢣  ⠱⡀ ⠑⢄    → 15
│Add          ·                            │   150┤              ⢣⢀⠜    ⠑⢄  ↗  5
╰──────────────────────────────────────────╯        -10    0    10    20      °C
╭ The day, in m above sea level (? is unknown: above 3000 m) ──────────────────╮
│Time       09:00 10:00 11:00 12:00 13:00 14:00 15:00 16:00 17:00 18:00 19:00  │
│Ground °C   14.0  16.3  18.7  21.0  22.0  23.0  24.0  22.0  20.0  18.0  16.0  │
│Top          278   429   823  1596  1953  2111  2239     -     -     -     -  │
│Cloud base     -     -     -  1525  1650  1775  1900     -     -     -     -  │
│Usable       278   429   823  1525  1650  1775  1800     -     -     -     -  │
│If cooler      -   300   450   913  1239  1525  1650     -     -     -     -  │
│Climb m/s    0.0   0.0   0.8   2.7   3.0   3.2   3.5     -     -     -     -  │
╰──────────────────────────────────────────────────────────────────────────────╯
Saved the briefing as 2027-06-12.txt.
Enter/Tab/arrows move  x erase  z undo  u units  b briefing  s save it  q quit
```

Press `b` to read the briefing, and `q` to quit. The worksheet was saved as you typed, in
`club/2027-06-12.json`. The briefing is beside it in `club/2027-06-12.txt`, and begins:

```text
THERMAL BRIEFING FOR 2027-06-12

Expected     10:15 to 15:45, usable to 1800 m
2 °C cooler  11:00 to 15:45, usable to 1650 m
Best climb: 3.5 m/s expected, 3.0 m/s if cooler.
```

## The keys

| Key | What it does |
|-|-|
| a number, then Enter | Stores it, and goes on to the next cell. Backspace corrects it, and Esc cancels it |
| arrows, Tab | Move between cells, and between the ceiling, the readings and the hours. Right from the ceiling is the wind limit |
| `x` or Delete | Blanks a cell. On a height, it removes the row |
| `z` | Undoes an edit |
| `u` | Switches between m, °C and km/h; ft, °C and kt; and ft, °F and kt |
| `b`, `s` | Shows the briefing, and saves it |
| `q` | Quits |
| Ctrl-Z | Saves the worksheet, and suspends the program. If that save fails, the screen says so after `fg` |

Readings can be added in any order, on the Add row. A new reading is sorted into its place, and Enter
from its last cell goes back to Add. From an old reading's last cell, Enter goes to the next row.

An arrow on the Time row points to hours that have a temperature and are scrolled out of sight.

## How it forecasts

All heights are above sea level, and the first reading is the ground. Temperatures are filled in
evenly between the heights and the hours that you enter, and never beyond them.

- **Top.** A bubble leaves the ground at that hour's temperature, and cools by 9.8 °C a kilometre
  until it's no warmer than the air. If it's still warmer at the highest reading, the top is unknown.
- **Cloud base.** It's 125 m up for each °C between the ground's temperature and its dew point, if the
  bubble gets that high.
- **Wind cap.** It's the height where the wind first passes the wind limit, which is 50 km/h if it's
  blank. Lift is taken to be no use above that, even if the wind drops again. This is a rule of thumb.
  Speeds are filled in evenly between the heights that have one, and never above the highest. A blank
  one at the ground counts as calm. A blank limit shows as 27 kt, so while it's blank, a wind of 27 kt
  counts as 50 km/h, and only reaches it.
- **Usable.** It's the lowest of the top, the cloud base, the airspace ceiling and the wind cap, with
  no margin.
- **Wind.** In the briefing, it's the strongest up to that hour's usable height, and never above the
  last speed. A filled-in speed is shown only if it's stronger than all those entered below it. It has
  the direction of the nearer of its two readings, or the lower in a tie, and none if that one's is blank.
- **Climb.** It's 2 m/s for each kilometre of depth, less 0.5 m/s unless it's under cumulus, and from 0
  to 5 m/s. This is a rule of thumb too. The depth runs from the ground to what the usable height would
  be with no ceiling, since airspace doesn't weaken a thermal. It's under cumulus if that depth ends at
  the cloud base. The cooler day gains from its own cumulus, but never gets a better climb than that
  hour's expected one. There's no climb without a usable height.
- **Cooling.** No bubble rises, on either day, while the ground is more than 1.5 °C below its warmest
  so far, since the day has by then warmed the air that was measured. This is a rule of thumb. It
  knows only the hours that were entered, so a warm hour in the night counts too.
- **Start and end.** They're the first and last quarter hours with 300 m of usable height above the
  ground. A day with some lift but less than that is "airspace too low to soar", "too windy to soar",
  "cloud too low to soar" or "too weak to soar", as the ceiling, the wind cap, the cloud base or the
  top limits its best height. It's "too windy to soar" too if a cap at the ground takes all its lift.
- **A day that's still warming.** If the last hour entered is warmer than every earlier one, or is the
  only one, "too weak to soar", "cloud too low to soar" and "no usable lift" add that hour, as in "too
  weak to soar by 10:00".
- **The cooler day.** It has 2 °C (3.6 °F) off every ground temperature, with the same air aloft and the
  same dew point.

## If something else touches the files

The program notices by the next edit, `s` or the end.

- A worksheet's file that has gone is written again.
- One that something else changed or created is left alone, unless it holds the same worksheet. The
  screen says that it "was changed by something else", and saves resume once it's moved away. If it's
  still there at the end, the worksheet is printed, and the exit code is 1.
- `s` still saves the briefing of what's on the screen, in place of whatever is in the briefing's file.
  A saved briefing that has since gone or changed is out of date.

## Limits

**In the forecast**

- There's no caution when the usable height is above the last wind speed, though nothing is known of
  the wind up there.
- A row of the chart shows the wind of its lowest reading, which can hide a stronger one in that row.
  The forecast still counts the stronger one.
- A warm hour in the night, or a dip of more than 1.5 °C, can end the day. Lift only returns once the
  ground is within 1.5 °C of its warmest again.
- Saturated air aloft gets a caution but caps nothing, so the usable height may be above layer cloud.
- Feet and knots are rounded for display, and the forecast goes by what's stored. So 27 kt passes a
  limit that was typed as 50 km/h, 984 ft is short of the 300 m that a day needs, and two readings can
  show the same height.

**At the keyboard**

- A word that starts with a command's letter runs the command. Typing `unl` as the ceiling switches the
  units.
- Shift-Tab goes forward, as Tab does. Enter from the ceiling skips the wind limit, and Left leaves the
  number instead of moving within it. The next number then replaces what's in the cell that you
  reached, and `z` undoes that.

**With the files**

- The date doesn't change at midnight. If the program is left open, it goes on editing the day that's
  in its title, so quit and start it again for the next.
- A day's file that's a link can't be saved, and the worksheet is printed at the end.
- If the whole folder is moved or removed, it isn't made again. Saves fail, and the worksheet is printed
  at the end.
- A change by something else in the very instant of a save, between the last look at the file and its
  replacement, is overwritten with no message.
- An edit that's undone at once, before its save begins, doesn't make the program look at the files.

## What's proved, and what's only tested

What's proved holds for every worksheet, and `stet prove` checks it. What's only tested has been tried
on examples or on generated weather, by `stet test --scripts`. Each proof about the forecast covers
both the expected and the cooler day, and is about its numbers and reasons, not the words for them.

### The heights

These are proved:

- There's a forecast just when enough has been entered, and making it never crashes. It uses every
  temperature aloft, the ground's dew point, the ceiling, the wind cap, and each hour's temperature as
  it was entered or evenly filled in.
- No top, cloud base or usable height is given above the highest reading that has a temperature.
- At no hour is the cooler day's usable height above the expected one.
- An hour is marked as cooling just when the ground is more than 1.5 °C below its warmest so far. It
  then has no top, cloud base, usable height or climb.
- At any other hour, the bubble is warmer than the air at every height below its top, between the
  readings too, and it could go no higher. The top is unknown just when the bubble is still warmer at
  every reading. The cloud base is 125 m up for each °C above the dew point, if the bubble gets there.
- The usable height is then the lowest of the top, the cloud base, the ceiling and the wind cap.
  There's none just when that isn't above the ground, and it's unknown only when all four are above
  the readings.

Each hour's Limit in the briefing is only tested.

### The wind

These are proved:

- There's a wind cap just when a speed is over the limit, and it's where the wind first passes it.
- At no hour is the wind over the limit anywhere up to the usable height, or up to the highest reading
  if that height is unknown.
- The strongest wind that's found up to a height is never less than a speed that's entered or filled in
  up to there, apart from rounding.

The first two count 27 kt as 50 km/h while the limit is blank. **None says anything of the wind above
the last height that has a speed.**

It's only tested that each hour's Wind is taken up to the right height, is no stronger than it should
be, and has the right direction.

### The climb

These are proved:

- There's a climb just when there's a usable height. It follows the rule in "How it forecasts" exactly,
  and it's unknown just when the thermal's depth is.
- At no hour is the cooler day's climb better than the expected one.
- Cumulus never makes a climb worse, nor more than 0.5 m/s better, than a thermal of the same depth
  gives without it. It changes no climb that isn't under it.

### The day as a whole

These are proved:

- The best height and the best climb are the greatest of the hourly ones.
- The start and the end are the first and last quarter hours with 300 m of usable height above the
  ground, and a gap or an open end is marked. Neither is given if the ceiling, the wind cap or the
  highest reading is lower than that, or if no hour has a usable height.
- A quarter hour that's cooling is never the start or the end, and one between them is marked as a
  gap. Cooling never delays a start or lowers a best height.
- If a day has some lift but can't be soared, what's blamed is less than 300 m above the ground.
- What's blamed is whichever of the ceiling, the wind cap, the cloud base and the top sets the best
  height, and the first of them in a tie. If it's the top, no hour's bubble goes higher.
- If the best height is unknown, the lower of the ceiling and the wind cap is blamed. If there's no
  usable height all day, the wind is blamed just when there would have been one without it.
- A day is marked as still warming just when its last hour is warmer than every earlier one.

It's only tested that the cooler day never starts sooner or ends later.

In case a proof proves the wrong thing, tests also compare the top, the wind cap, the climb, the start,
the end and a poor day's reason with plain models of them.

### The screen and the briefing

What they show is only tested. The tests check that each hour's numbers are the forecast's, in the units
that their headings name, that the printed heights keep their limits, and that a day is given the right
words. They check that the chart never puts the ceiling, the wind cap or the cloud base higher than it
is. They also cover the rest of the chart, the cautions, the arrows on the Time row and the example above.

### Typing

These are proved:

- Every character that's typed goes into the number, except a space or a command before it's begun.
- A whole number that's in range is accepted, and so is a temperature with one decimal. For a reading's
  height, which also has to fit among the others, that's only tested.
- A number is stored as it was typed, in the cursor's cell and no other, in place of what was there.
  Fahrenheit is kept to the nearest 0.01 °C, and the rest exactly.
- Leaving a cell stores the number, or keeps it there with a reason and changes no reading.
- Switching units doesn't change the stored readings, and nor does moving about with nothing typed.
- Erasing changes nothing outside the cursor's cell, or its row if it's a height.
- Enter never takes the cursor from a new reading to an old one.

It's only tested that a number shows as it was typed, and which keys move and erase. So are the cursor's
other moves, Backspace, pasting and undo, and that a reading is still known to be new after one of those.

### The files

These are proved:

- The text that's written for a worksheet reads back as the same worksheet.
- No file is saved until the folder has been locked and the day's files have been read, nor if one of
  them couldn't be.
- When the screen closes, even by Ctrl-C, a signal or an error, the worksheet is written to its file, or
  is read back from there, or else it's printed. The exception is a blank one that has never had a file.
- The worksheet's file and the settings are read before they're replaced. They're left alone unless they
  hold what the program last saw there or tried to write, or the same worksheet or units.

These are only tested:

- The files have the right names, and the form opens with what was read, even from a worksheet that's
  older than the wind limit. A file that's damaged or can't be read is reported.
- An edit is saved within 200 ms, and before Ctrl-Z suspends the program. The saved worksheet survives
  a power cut, a kill, a full disk, a save that fails partway and a second copy of the program.
- A failing save stays on the screen. A half-typed number that's dropped is reported at the end, and
  so is a saved briefing that's out of date.
- A file that something else changes or removes is noticed, even during a save, and saves resume once
  it's out of the way.

Outside the forecast, the proofs don't rule out a crash, and overflow and indexes are checked as the
program runs. A worksheet's ranges and the order of its heights are checked when its file is read.
