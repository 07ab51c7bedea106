# Notes

## Open questions
- Should a writer exit with 4 if its registry is moved during its last step or batch, which it then
  finishes? It does, since 0 would be taken to mean that the change is in the newcomer.

## Rules that must always hold
1. A search, on any day or none, returns the same records as a full scan on that day, before, during
   and after a build. It never has one person at two addresses.
2. A record that I change behind the scan is never left under its old key. After a move, the old
   address finds it only on the days of that past stay.
3. A unique index isn't switched on while records conflict: I'm told which they are. Once it's on,
   nobody can add a duplicate.
4. A duplicate that I have since corrected doesn't block a unique index.
5. A kill or a power cut loses no update that was reported as saved, and no finished step of a build.
6. The registry stays open: an update doesn't wait for a build to end, and a search waits for nobody.
7. I can always drop a damaged index, and doing so loses no record and harms no other index.
8. I'm told to drop an index only when that index is damaged.
9. A past stay keeps its address and first day, through any kill, until I `move` or `unmove` on that
   day or delete its record.
10. Once an index with `--skip-empty` is ready, no two records that have all its fields filled in
    share their values.
11. A record with one of that index's fields empty never blocks it, and never causes a refusal by it.
12. A command never changes a registry other than the one that it began on.
13. Running writers get their turns in the order that they asked, and never two at once.

## Other rules
- An id is a whole number from 1 to 2^63 - 1. A value is UTF-8 of any length, with no character
  below the space. A date is YYYY-MM-DD.
- An index's name is one word of UTF-8, and creating one with other bytes is refused with 1. An index
  that an older program gave such a name can still be built and dropped by it.
- An index can be on any fields, including either date: `born` or `moved_in`.
- Values are compared byte for byte. An empty one counts like any other, even in a unique index,
  unless that was created with `--skip-empty`.
- An index with `--skip-empty` ignores a record while any of its fields has no characters at all in
  the present values. A space is a value. The change that fills the last one is judged like any
  other, and emptying one frees the old values.
- A record is ignored only in judging duplicates. It still has its entry, so the index answers the
  same searches as any unique one, even for an empty value, and the entry counts in a step's size.
- `--skip-empty` without `--unique` exits with 2. The choice is part of the index, so creating it
  again with the other choice is refused. `status` and `index build` put ` (skips empty values)`
  after its fields.
- `put` replaces a record that's there. Deleting a missing record succeeds, and `set` on one is refused.
- A record has one or more stays, and no two begin on the same day. The latest is the present stay,
  even if it's dated in the future. Neighboring stays at one address remain separate.
- `move` adds a stay on any day, even one before `born`, or replaces the address of the stay that
  begins that day. `unmove` removes one, unless it's the only one. Both need the record to exist.
- `put` and `set` change only the present stay. They're refused unless `moved_in`, as the whole
  change leaves it, is later than the first day of every past stay. A stay that `unmove` has made
  present again can be corrected like any other.
- `delete` removes all of a record's stays.
- On the command line, `move` or `unmove` with too few or too many values exits with 2.
- `apply` stops at the first line that's refused, and keeps those before it. A last line with no
  newline is refused, since it may have been cut off.
- Each change is judged alone, so two records swap a unique value by way of a third value.
- A unique index that's still being built doesn't refuse a new duplicate. It's saved, and reported
  with the others before the switch.
- A unique index judges only present values, so it can refuse a `move` or an `unmove`, but never
  because of a past stay.
- `search --on DATE` sees each record with the address and first day of the stay that covers that
  day, and leaves it out if there's none. Without `--on`, only present stays are seen.
- A search with `--on` passes over a unique index that includes `address` or `moved_in`, and uses
  another index or a full scan.
- A search prints records in the order of their ids, and succeeds if it finds none. Only a date takes
  a range, which includes both ends. An index is used only if the search names its first field.
- A build advances only while `index build` runs. Until it's ready or dropped, an index's catch-up
  file grows with the updates, even if it's blocked.
- One `index build` ends at any steady rate of updates, since it takes larger steps than it was asked
  to if it must. A catch-up step also takes whatever arrived since the last step. And once a scan has
  had more entries than there could be when the command began, each of its steps adds `--step-size`
  to the size of the rest.
- A step's size counts entries and not bytes, so with very long values it needs a smaller
  `--step-size` to stay quick and small. A record has one entry, or up to one for each stay if the
  index includes `address` or `moved_in` and isn't unique. A step of the scan takes whole records,
  and stops at the first that brings it to its size.
- `init` and `index create` do nothing if the same thing is there already. `init` fails if the
  folder has a `state` but can't be opened as a registry.
- An update waits for at most one step of each build. A burst of updates takes only a few times as
  long as the same ones would one after another.
- A writer that's suspended during its turn, as by Ctrl-Z, holds up other writers until it's resumed
  or killed. Searches go on. One that's suspended while it waits is passed over, after a delay that
  the queue suffers once. When it's resumed, it goes ahead of all who asked later and still wait,
  and for a second it passes nobody over, since they may have been suspended with it.
- The writer at the front of the queue says on standard error if it has waited there for 10 s.
- A command begins on the registry that's at its path when it starts, even an `apply` that has no
  input yet. If there's none, `apply` looks again when its input comes. A reader stays with that one.
- A registry counts as moved or replaced once the path leads elsewhere, the folder's real path has
  changed, or it has another file of pages. A writer then begins no other step or batch. It exits
  with 4 and says so, even if the one that it was on was its last, and was saved.
- `--store DIR/.` means the same as `--store DIR`.
- The file of pages never shrinks, though free pages are reused. A running search keeps the pages of
  its snapshot from being reused.
- `verify` compares an unfinished index, with its catch-up file, to the records that its scan won't
  meet again, and checks the duplicates that it has on record. Being blocked isn't damage.
- An update or a search that meets a damaged index fails with 4 until it's dropped. No index is
  switched off unasked, since a unique one would then let duplicates in.
- An index is damaged if its pages or its catch-up file are, if that file is gone, or if it disagrees
  with sound records. A command that meets this names the index, the detail and `index drop NAME`.
  One that doesn't read the bad bytes succeeds.
- Damage to a past stay is damage to the records.
- `verify` checks the records first, so if it names an index, the records are sound. Another command
  reports whichever damage it meets first.
- If an index is dropped with a damaged branch, its pages are found by reading the branches of all
  other trees. While one of those is damaged too, they aren't reused, and each commit tries again.
  `verify` doesn't count them as damage.
- A drop that's killed after its commit may leave the catch-up file, which nothing reads. Running it
  again removes that, and says that there's no such index.
- A damaged state, or a file of pages that's cut short, stops `index drop` like any other writer.
- The registry's files are private to the user who made them.
