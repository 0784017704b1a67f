# Notes

## Open questions
None.

## Rules that must always hold
1. No height is forecast above the highest reading. What may lie above it is marked unknown.
2. The usable height never exceeds the cloud base or the entered airspace ceiling, and never reaches
   into wind that's over the limit.
3. The bubble is never forecast to rise through air that's as warm as it is.
4. No lift is forecast while the ground is more than 1.5 °C below its warmest so far that day.
5. The cooler day never promises more usable height or a better climb than the expected one.
6. There's no climb without a usable height. Cumulus never makes one worse, nor more than 0.5 m/s
   better.
7. A day is called too weak only when the bubble's own top limits its best height.
8. An hour's Wind is never less than the forecast's own wind anywhere up to the usable height, apart
   from rounding.
9. Switching display units never changes the stored readings.
10. A number that I type is stored as I typed it or refused with a reason, and changes no other.
11. Nothing is lost without my being told. Adding readings, in any order, never changes one that's
    already there, and I'm told if my worksheet isn't in its file at the end. A file that can't be read,
    or that something else wrote, isn't overwritten, except for the briefing when I save it with `s`.

## Other rules
These are the rules that neither SPEC.md nor README.md gives.

### Numbers
- Heights run from -500 to 20,000 m, temperatures from -100 to 60 °C, and winds up to 500 km/h.
  Temperatures take one decimal, and the rest are whole numbers. None takes an exponent.
- Heights and climbs are shown rounded down, so 1,000 m is 3280 ft. Everything else is rounded to the
  nearest. A climb has one decimal, and is in m/s with metres and in kt with feet.

### The forecast
- A forecast needs the ground's height, temperature and dew point, a temperature aloft and one hour.
- Under an unknown top, the usable height is still known if the cloud base, the ceiling or the cap is
  no higher than the highest reading.
- Cooling goes by the stored temperatures, at every hour and quarter hour, entered or filled in, and
  stops both days at the same times. A cooling hour has no heights even where they'd have been unknown.
  In the briefing its Limit says "cooling", whether or not a bubble would otherwise have risen, and the
  notes give the rule.
- Only reaching the wind limit isn't passing it, and a speed counts even at a level with no temperature.
  A ground wind over the limit puts the cap at the ground, and so does one at the limit that's stronger
  just above. An hour that's left with no usable height by that has the Limit "wind".
- While the limit is blank, a speed of exactly 27 kt (50.004 km/h) counts as 50 km/h for rule 2,
  whichever units are shown. It's still stored as typed.
- The cap changes neither the top nor the cloud base. The briefing and the chart give it even if it's
  above the highest reading, since it comes from speeds that were entered.
- Dew points aloft and wind directions don't change any height.
- Where the usable height is unknown, the briefing's Limit is blank, and its Wind is the strongest up
  to the lower of the ceiling and the cap. With no usable height, its Wind is the ground's as entered.
- A filled-in Wind comes from the stored speeds, and is compared with the entered ones before it's
  rounded. A half rounds up. A blank speed at the ground is calm here too, with the ground's direction.
- A thermal whose depth ends at the cloud base is under cumulus even if the top or the cap is there too,
  and whatever the ceiling or the Limit column says. A cloud base that's unknown earns nothing.
- A climb is unknown when its depth is, even under a known ceiling, and even if the readings go high
  enough for 5 m/s. So is a day's best climb if any hour's is.

### The words
- If there's lift at the first or the last hour that was entered, the time says "or before" or "or
  later". If the lift stops and starts again, it says "with gaps".
- The expected and the cooler day each have their own reason for being poor. The Limit column breaks a
  tie as that reason does.
- Whether a poor day says "by" its last hour goes by the stored ground temperatures alone. So "no usable
  lift" says it even when the cause is a ceiling at the ground.
- A dew point within 1 °C of its temperature gets a caution about layer cloud, and one above it is
  accepted with a caution. The ceiling may be blank, with a caution. A blank speed at the ground gets
  the last caution, even if no speed was entered at all.
- The caution for a level with no temperature says "only its wind is used" if it has a speed, even 0,
  and otherwise "it's skipped", even if it has a direction.

### The screen and the keys
- A row of the chart is labelled with the lowest reading, ceiling, cap or cloud base that falls in it.
  Lines that share a row are all named. The chart needn't show an edit that's too small for it or
  outside it.
- If the hours leave no column for the Time row's →, one fewer is shown.
- The wind limit belongs to the day's worksheet, is typed like any wind speed, and is shown dimmed while
  it's blank. Left goes back from it to the ceiling, and Enter, Down and Tab leave it as they leave the
  ceiling.
- Two readings can't share a height, none can be below the ground, and the ground can't be removed
  before the others.
- The reading that was added last counts as new until Enter leaves its last cell, even if its height is
  corrected or the cursor goes elsewhere meanwhile. Undoing a number that was typed while it was new
  makes it new again.
- A line feed counts as Enter, and Ctrl-H as Backspace.
- Undo goes back as far as the start of this run.

### The files
- Ctrl-C or a signal drops a half-typed number, says so, and saves the rest.
- A failed save is tried again, even if the edit is undone, since it may have replaced the file. If it
  still fails at the end, the worksheet is printed and the exit code is 1.
- The day's file "holds the same worksheet" if it reads as the one on the form or the one last saved,
  however it's laid out. If it can't be read just before a save, that save fails. A day that has never
  had a file or an entry gets no file.
- The display units carry over to the next day, in the folder's settings.json. Nothing else does. That
  file is only looked at when the units are to be saved, and a worksheet that can't be saved doesn't
  hold them up.
- The briefing is saved only by `s`, in the units on the screen. If it no longer matches the worksheet,
  has gone, changed or become unreadable, or a failed save may have changed it, the title says that it's
  out of date, and so does a message at the end. In all but the first case it stays out of date until
  the next `s`.
- Only one copy of the program can use a folder at a time.
