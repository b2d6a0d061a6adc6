# Notes

## Open questions
SPEC.md is a brief, so these were decided without the owner.

- **What do the towers send?** Assumed: `INBOX/STATION/…/NAME.csv`, with rows of `time,sensor,value`. A file in any other form is reported and left alone.
- **Whose day is it?** A reading belongs to the UTC day of its own time, whatever its folder is called.
- **What is one reading?** A station, an instant, a sensor and a value. The same four sent twice are one reading. Values are compared as text, so `21.5` and `21.50` conflict.

## Rules that must always hold
1. The published list covers each accepted reading exactly once, even after a kill or a power cut during a merge.
2. No file is removed until every reading in it is in a listed table.
3. An original that changed after being read is never removed as merged.
4. Conflicting readings for one instant are both kept, and both flagged.
5. A table is sorted and never changes, and a reader who has just read the list can still open the tables that it names.
6. No finished file waits forever, however late its station is or however wrong its clock.
