# Notes

## Open questions
- **When does the day end?** The spec compares each hour's bubble with the morning's readings, so
  that's what is done. Real thermals die sooner, once the ground is cooler than the air that it has
  already warmed. The briefing says so. Should the forecast end earlier?
- **How much rising air is a start?** The day starts when the usable height is 300 m (984 ft) above
  the ground, and ends the last time that it is.
- **How much is "slightly cooler"?** 2 °C (3.6 °F) off every ground temperature, with the same air
  aloft and the same dew point.
- **Should there be a margin below cloud or airspace?** None is taken off, since the rules differ
  from place to place. The briefing says so.
- **Should saturated air aloft count as a cloud base?** Only the ground's dew point sets one. A
  reading at 1,000 m that's at its dew point gets a caution, and the usable height can still be
  1,800 m. The alternative is to end the usable height at that reading.
- **Is "too weak to soar" right under low cloud or airspace?** It's said of any day with less than
  300 m of usable height, however high the bubble goes. The alternative is to name the limit.
- **Does every edit have to be visible in the chart?** It's redrawn at each key, but it needs two
  readings, and it may look the same after a small change, or one to a ceiling that's above it or to
  a wind that shares a row. The tables always show the edit. The alternative is a larger chart.

## Rules that must always hold
1. No height is forecast above the highest reading. What may lie above it is marked unknown.
2. The usable height never exceeds the cloud base or the entered airspace ceiling.
3. Switching display units never changes the stored readings.
4. The bubble is never forecast to rise through air that's as warm as it is.
5. The cooler day never promises more usable height than the expected one.
6. A number that I type is stored as I typed it or refused with a reason, and changes no other.
7. What I've entered is never lost without my being told, and a file that can't be read is never
   overwritten.

## Other rules
- Heights run from -500 to 20,000 m, temperatures from -100 to 60 °C, and winds up to 500 km/h.
  Temperatures take one decimal, and the rest are whole numbers. None takes an exponent.
- Heights are shown rounded down, so 1,000 m is 3280 ft. Everything else is rounded to the nearest.
- A forecast needs the ground's height, temperature and dew point, a temperature aloft and one hour.
  The ceiling may be blank, with a caution.
- A level with no temperature doesn't count as the highest reading.
- Under an unknown top, the usable height is still known if the cloud base or the ceiling is no higher
  than the highest reading.
- Where the usable height is unknown, the briefing's wind is the strongest up to the ceiling.
- Dew points aloft and winds don't change any height. A dew point within 1 °C of its temperature gets
  a caution about layer cloud, and one above it is accepted with a caution.
- If there's lift at the first or the last hour that was entered, the time says "or before" or "or
  later". If the lift stops and starts again, it says "with gaps".
- A row of the chart is labelled with the lowest reading, ceiling or cloud base that falls in it, and
  has the wind of its lowest reading.
- Readings stay in order of height. Two can't share a height, none can be below the ground, and the
  ground can't be removed before the others.
- Any character but a space or a command begins a number. Then every character goes into it, so
  letters aren't commands until it's stored or canceled.
- A line feed counts as Enter, and Ctrl-H as Backspace.
- Ctrl-C or a signal drops a half-typed number, says so, and saves the rest.
- An edit is saved within 200 ms. A failed save is shown and tried again, even if the edit is undone,
  since it may have replaced the file. If it still fails at the end, the worksheet is printed and the
  exit code is 1.
- The briefing is saved only by `s`, in the units on the screen, and replaces that day's earlier one.
  If it no longer matches the worksheet, or a failed save may have changed it, the title says that
  it's out of date, and so does a message at the end.
- The display units carry over to the next day, in the folder's settings.json. Nothing else does.
- Undo goes back as far as the start of this run.
- Only one copy of the program can use a folder at a time.
