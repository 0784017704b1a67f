# Notes

## Open questions
None.

## Rules that must always hold
1. No height is forecast above the highest reading. What may lie above it is marked unknown.
2. The usable height never exceeds the cloud base or the entered airspace ceiling, and never reaches
   into wind that's over the limit.
3. The bubble is never forecast to rise through air that's as warm as it is.
4. No lift is forecast while the ground is more than 1.5 °C below its warmest so far that day.
5. The cooler day never promises more usable height or a better climb than the expected one.
6. There's no climb without a usable height. Cumulus never makes one worse, nor more than 0.5 m/s
   better.
7. A day is called too weak only when the bubble's own top limits its best height.
8. An hour's Wind is never less than the forecast's own wind anywhere up to the usable height, apart
   from rounding.
9. Switching display units never changes the stored readings.
10. A number that I type is stored as I typed it or refused with a reason, and changes no other.
11. Nothing is lost without my being told. Adding readings, in any order, never changes one that's
    already there, and I'm told if my worksheet isn't in its file at the end. A file that can't be read,
    or that something else wrote, isn't overwritten, except for the briefing when I save it with `s`.

## Other rules
- Heights run from -500 to 20,000 m, temperatures from -100 to 60 °C, and winds up to 500 km/h.
  Temperatures take one decimal, and the rest are whole numbers. None takes an exponent.
- Heights and climbs are shown rounded down, so 1,000 m is 3280 ft. Everything else is rounded to the
  nearest. A climb has one decimal, and is in m/s with metres and in kt with feet.
- A forecast needs the ground's height, temperature and dew point, a temperature aloft and one hour.
  The ceiling may be blank, with a caution.
- The day needs 300 m (984 ft) of usable height above the ground.
- The cooler day has 2 °C (3.6 °F) off every ground temperature, with the same air aloft and the same
  dew point.
- No margin is taken off below cloud or airspace.
- Rule 4 goes by the stored temperatures, at every hour and quarter hour, entered or filled in, and
  stops both days at the same times. At exactly 1.5 °C (2.7 °F) below, the bubble still rises, so lift
  returns if the ground warms to that again.
- An hour that rule 4 stops has no top, cloud base or usable height, even where they'd have been
  unknown, and looks like one that's too cold for a bubble. In the briefing its Limit says "cooling",
  whether or not a bubble would otherwise have risen, and the notes give the rule.
- The wind limit belongs to the day's worksheet, and is typed like any wind speed. Blank means 50 km/h,
  which is shown dimmed. Right from the ceiling reaches it, Left goes back, and Enter, Down and Tab
  leave it as they leave the ceiling.
- Speeds are filled in evenly between the heights that have one, with or without a temperature, and
  never above the highest. A blank speed at the ground counts as calm, and gets the last caution, even
  if no speed was entered at all.
- The wind cap is the height where the wind first passes the limit, even if it drops again higher up.
  Only reaching the limit isn't passing it, going by the stored speeds. A ground wind over the limit
  puts the cap at the ground, and so does one at the limit that's stronger just above.
- While the limit is blank, a speed of exactly 27 kt (50.004 km/h) counts as 50 km/h in finding the cap,
  and so for rule 2, whichever units are shown. It's still stored as typed. Under a typed
  limit it counts as it's stored, so it passes a typed 50 km/h.
- The cap holds down the usable height on both days just as the ceiling does, and changes neither the
  top nor the cloud base. The briefing and the chart give it even if it's above the highest reading,
  since it comes from speeds that were entered.
- With the cap at the ground, an hour that would otherwise have had a usable height, known or not, has
  none, and its Limit is "wind". A day with such an hour is just "too windy to soar".
- A day with some lift but too little is "airspace too low to soar", "too windy to soar", "cloud too
  low to soar" or "too weak to soar", as the ceiling, the cap, the cloud base or the top limits its
  best height. A tie goes to the first of these, as in the Limit column. If that height is unknown,
  the lower of the ceiling and the cap is the reason. The expected and the cooler day each have their
  own.
- Whether a poor day says "by" its last hour goes by the stored ground temperatures alone. So "no usable
  lift" says it even when the cause is a ceiling at the ground.
- A level with no temperature doesn't count as the highest reading. Its caution says "only its wind is
  used" if it has a speed, even 0, and otherwise "it's skipped", even if it has a direction.
- Under an unknown top, the usable height is still known if the cloud base, the ceiling or the cap is
  no higher than the highest reading.
- Where the usable height is unknown, the briefing's Limit is blank, and its wind is the strongest up
  to the lower of the ceiling and the cap. With no usable height, its wind is the ground's as entered.
- A filled-in Wind comes from the stored speeds, and is compared with the entered ones before it's
  rounded. A half rounds up. A blank speed at the ground is calm here too, with the ground's direction.
- The climb is 2 m/s for each kilometre of depth, less 0.5 m/s unless it's under cumulus, and from 0 to
  5 m/s. The depth runs from the ground to what the usable height would be with no ceiling, so the cap
  shortens it.
- A thermal is under cumulus when its depth ends at the cloud base, even if the top or the cap is there
  too, and whatever the ceiling or the Limit column says. A cloud base that's unknown or above the cap
  earns nothing.
- The cooler day gains from its own cumulus, but only up to the same hour's expected climb (rule 5).
- A day's best climb is the greatest of its hourly ones, which needn't be the warmest hour's.
- The climb is none when there's no usable height. Otherwise it's unknown when the depth is, even under
  a known ceiling, and even if the readings go high enough for 5 m/s. So is a day's best climb if any
  hour's is.
- Dew points aloft and wind directions don't change any height. A dew point within 1 °C of its
  temperature gets a caution about layer cloud, and one above it is accepted with a caution. Even
  saturated air aloft caps nothing, since a morning layer often burns off.
- If there's lift at the first or the last hour that was entered, the time says "or before" or "or
  later". If the lift stops and starts again, it says "with gaps".
- A row of the chart is labelled with the lowest reading, ceiling, cap or cloud base that falls in it,
  and has the wind of its lowest reading. Lines that share a row are all named.
- The Time row has ← or → on a side where hours that have a temperature are out of sight. If the hours
  leave no column for →, one fewer is shown.
- The chart needn't show an edit that's too small for it or outside it.
- Readings stay in order of height. Two can't share a height, none can be below the ground, and the
  ground can't be removed before the others.
- The reading that was added last counts as new until Enter leaves its last cell, even if its height is
  corrected or the cursor goes elsewhere meanwhile. Undoing a number that was typed while it was new
  makes it new again.
- Any character but a space or a command begins a number. Then every character goes into it, so
  letters aren't commands until it's stored or canceled.
- A line feed counts as Enter, and Ctrl-H as Backspace.
- Ctrl-C or a signal drops a half-typed number, says so, and saves the rest.
- An edit is saved within 200 ms, and before Ctrl-Z stops the program. A failed save is shown and tried
  again, even if the edit is undone, since it may have replaced the file. If it still fails at the end,
  the worksheet is printed and the exit code is 1.
- Ctrl-Z stops the program even if its save fails. That's shown, and tried again, after `fg`.
- The day's file is looked at before each save, at `s` and at the end. It "holds the same worksheet" if
  it reads as the one on the form or the one last saved, however it's laid out. If it can't be read just
  then, that's a failing save. A day that has never had a file or an entry gets no file.
- settings.json is left alone in the same way, but is only looked at when the units are to be saved. A
  worksheet that can't be saved doesn't hold them up.
- The briefing is saved only by `s`, in the units on the screen, and replaces that day's earlier one.
  If it no longer matches the worksheet, has gone or changed, or a failed save may have changed it, the
  title says that it's out of date, and so does a message at the end. One that has gone or changed
  stays out of date until the next `s`.
- The display units carry over to the next day, in the folder's settings.json. Nothing else does.
- Undo goes back as far as the start of this run.
- Only one copy of the program can use a folder at a time.
