# Notes

## Rules that must always hold
1. A search, on any day or none, returns the same records as a full scan on that day, before, during
   and after a build. It never has one person at two addresses.
2. A record that I change behind the scan is never left under its old key. After a move, the old
   address finds it only on the days of that past stay.
3. A unique index isn't switched on while records conflict: I'm told which they are. Once it's on,
   no two records share their values for its fields, and nobody can add such a duplicate. With
   `--skip-empty`, this is about the records that have all those fields filled in. One with an empty
   field never blocks the index, and never causes a refusal by it.
4. A duplicate that I have since corrected doesn't block a unique index.
5. A kill or a power cut loses no update that was reported as saved, and no finished step of a build.
6. The registry stays open: an update doesn't wait for a build to end, and a search waits for nobody.
7. I can always drop a damaged index, and doing so loses no record and harms no other index.
8. I'm told to drop an index only when that index is damaged.
9. A past stay keeps its address and first day, through any kill, until I `move` or `unmove` on that
   day or delete its record.
10. A command never changes a registry other than the one that it began on.
11. Running writers get their turns in the order that they asked, and never two at once.

## Other rules

### Records and stays
- An id is a whole number from 1 to 2^63 - 1. A value is UTF-8 of any length, with no character
  below the space, and values are compared byte for byte. A date is YYYY-MM-DD.
- `put` replaces a record that's there. `delete` removes it with all its stays, and succeeds if it's
  missing. `set`, `move` and `unmove` on a missing record are refused.
- A record has one or more stays, and no two begin on the same day. The latest is the present stay,
  even if it's dated in the future. Neighboring stays at one address remain separate.
- `move` takes any day, even one before `born`, and replaces the address of a stay that begins that
  day. `unmove` is refused for a record's only stay. On the command line, either exits with 2 if it
  has too few or too many values.
- `put` and `set` are refused unless `moved_in`, as the whole change leaves it, is later than the
  first day of every past stay.
- `apply` stops at the first line that's refused, and keeps those before it. A last line with no
  newline is refused, since it may have been cut off.

### Searches
- A search prints records in the order of their ids, and succeeds if it finds none. Only a date takes
  a range, which includes both ends. An index is used only if the search names its first field.
- `search --on DATE` leaves out a record that had no stay by that day. Without `--on`, only present
  stays are seen.

### Indexes and their builds
- An index can be on any fields. Its name is one word of UTF-8, and creating one with other bytes is
  refused with 1. One that an older program gave such a name can still be built and dropped by it.
- `index create` does nothing if the same index is there already. It's refused if the one of that
  name differs, even just in `--skip-empty`.
- A build advances only while `index build` runs. Until it's ready or dropped, an index's catch-up
  file grows with the updates, even if it's blocked.
- A step's size counts entries and not bytes, so with very long values it needs a smaller
  `--step-size` to stay quick and small.
- One `index build` ends at any steady rate of updates, since it takes larger steps than it was asked
  to if it must. A catch-up step also takes whatever arrived since the last step. And once a scan has
  had more entries than there could be when the command began, each of its steps adds `--step-size`
  to the size of the rest.

### Unique indexes
- A unique index that's still being built doesn't refuse a new duplicate. It's saved, and reported
  with the others before the switch.
- Each change is judged alone, so two records swap a unique value by way of a third value.
- Only present values are judged, so an index can refuse a `move` or an `unmove`, but never because
  of a past stay.
- An empty value counts like any other, unless the index has `--skip-empty`. A space isn't empty. The
  change that fills a record's last empty field is judged like any other, and emptying one frees the
  old values.
- `--skip-empty` without `--unique` exits with 2. `status` and `index build` put
  ` (skips empty values)` after such an index's fields.

### Waiting
- An update waits for at most one step of each build. A burst of updates takes only a few times as
  long as the same ones would one after another.
- A writer that's suspended during its turn, as by Ctrl-Z, holds up other writers until it's resumed
  or killed. One that's suspended while it waits delays the queue only once. For a second after it's
  resumed, it passes nobody over, since they may have been suspended with it.
- The writer at the front of the queue says on standard error if it has waited there for 10 s.

### The registry's folder
- `init` does nothing if the registry is there already, and fails if the folder has a `state` but
  can't be opened as a registry. The registry's files are private to the user who made them.
- A command begins on the registry that's at its path when it starts, however that's spelled, as in
  `DIR/.`. So does an `apply` that has no input yet, but if there's no registry, it looks again when
  its input comes. A reader stays with the one that it began on.
- A registry counts as moved or replaced once the path leads elsewhere, the folder's real path has
  changed, or it has another file of pages. A writer then begins no other step or batch. It exits
  with 4 and says so, even if the one that it was on was its last, and was saved, since 0 would be
  taken to mean that the change is in the newcomer.
- The file of pages never shrinks, though free pages are reused. A running search keeps the pages of
  its snapshot from being reused.

### Damage
- An index is damaged if its pages or its catch-up file are, if that file is gone, or if it disagrees
  with sound records. Being blocked isn't damage, and a bad past stay is damage to the records.
- A command other than `verify` reports whichever damage it meets first, and succeeds if it doesn't
  read the bad bytes. For an index, it gives the name, the detail and `index drop NAME`.
- An update or a search that meets a damaged index fails with 4 until it's dropped. No index is
  switched off unasked, since a unique one would then let duplicates in.
- `verify` compares an unfinished index, with its catch-up file, to just the records that its scan
  won't meet again.
- A drop needs a sound state, and a file of pages that isn't cut short. If the index has a damaged
  branch, its pages aren't reused while another tree's branch is damaged too. Each commit tries
  again, and `verify` doesn't count them as damage.
- A drop that's killed after its commit may leave the catch-up file, which nothing reads. Running it
  again removes that, and says that there's no such index.
