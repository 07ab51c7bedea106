# Notes

## Open questions
- The spec doesn't say which date a search is by. A record has two, `born` and `moved_in`, and an
  index can be on any fields.
- The spec doesn't say whether a unique index that is still being built refuses a new duplicate.
  Here it doesn't: the duplicate is saved, and reported with the others before the switch.

## Rules that must always hold
1. A search returns the same records as a full scan, before, during and after a build.
2. A record that I change behind the scan is never left under its old key.
3. A unique index isn't switched on while records conflict: I'm told which they are. Once it's on,
   nobody can add a duplicate.
4. A duplicate that I have since corrected doesn't block a unique index.
5. A kill or a power cut loses no update that was reported as saved, and no finished step of a build.
6. The registry stays open: an update doesn't wait for a build to end, and a search waits for nobody.
