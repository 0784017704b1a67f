# Notes

## Open questions
- **When does the day end?** The spec compares each hour's bubble with the morning's readings, so
  that's what is done. Real thermals die sooner, once the ground is cooler than the air that it has
  already warmed. The briefing says so. Should the forecast end earlier?
- **How much rising air is a start?** The day starts when the usable height is 300 m (984 ft) above
  the ground, and ends the last time that it is.
- **How much is "slightly cooler"?** 2 °C (3.6 °F) off every ground temperature, with the same air
  aloft and the same dew point.
- **Should there be a margin below cloud or airspace?** None is taken off, since the rules differ
  from place to place. The briefing says so.

## Rules that must always hold
1. No height is forecast above the highest reading. What may lie above it is marked unknown.
2. The usable height never exceeds the cloud base or the entered airspace ceiling.
3. Switching display units never changes the stored readings.
4. The bubble is never forecast to rise through air that's as warm as it is.
5. The cooler day never promises more usable height than the expected one.
6. A number that I type is stored as I typed it or refused with a reason, and changes no other.
7. What I've entered is never lost without my being told, and a file that can't be read is never
   overwritten.
