# Reviews

## 2027-01-09, at 4bd4f93

### Bugs

**1. A registry that's put in another's place during a write loses all its records.**

    registry init; registry generate 1000000 | registry apply
    registry index create home address moved_in
    registry -s next init; registry generate 1000 | registry -s next apply   # saved 1000
    registry index build home &
    sleep 0.3; mv registry.db old; mv next registry.db; wait
    registry status; registry get 1

- Right: the build may fail, or go on in `old`, but the 1,000 records are still there. They were
  reported as saved, their folder was only renamed, and nobody asked to change them.
- Seen, in 9 of 10 runs like this: `status` says `1,000,000 records`, and `get 1` exits with 4:
  `the registry is damaged: the file of pages ends before page 18974`. `verify`, `put` and
  `index drop` also exit with 4. The folder's own `state` has been overwritten, so no command gets its
  records back. `old` is sound.
- It also happens if registry.db is a symbolic link that's switched to the other folder in one
  rename (4 of 5 runs). And it ruins a backup of the same registry that's moved into place while
  `apply` is running (3 of 3): `search` then prints none of its million records, and exits with 4.

**2. A burst of updates takes minutes, where seconds would do.**

    registry init; registry generate 2000 | registry apply
    for i in $(seq 2000); do registry set $i name=C & done; wait

- Right: a few seconds. On the same four cores, these updates take 5 s one after another, and 8 s
  when they're all started at once with `flock lk` in front of each.
- Seen: 154 s. On a million records, 200 at once took 0.3 s, 500 took 2 s, 1,000 took 18 s and 2,000
  took 137 s. So the more that are waiting, the fewer are served each second. All were saved.

### For the owner to decide
Each of these can hurt, but needs someone to have put or changed files in the registry's folder.
- **Catch-up entries that have changed places**, the gap that README.md names. Create an index on
  `address`, put record 1 at 1 Elm St, set it to 2 Oak St and back, and swap the second and fifth
  entries of catch-up-1. `verify` says `ok` and the build says `ready`, but
  `search 'address=1 Elm St'` finds nobody, while `--scan` finds record 1. Only then does `verify`
  name the index.
- **A catch-up file from another copy of the registry.** Create a unique index on `national_id`, put
  record 1 with N1, and copy the folder. Put record 2 with N1 in the original and with N2 in the copy,
  and copy the copy's catch-up-1 over the original's. The build says `ready` although both records
  have N1, and a search for N1 finds one. `verify` does notice. Should a build check before it switches?
- **`init` accepts a folder that has other files in it.** A file of the user's named `catch-up-2026`
  was then deleted without a word, by an `index drop` of an index that didn't exist.

### Tried, with nothing wrong
- 160 random runs of 400 commands against a separate model: all five changes, batches, refusals,
  small build steps, conflict reports, `--skip-empty`, searches on a day or none, and `verify`.
- About 3,000 SIGKILLs of builds, drops and moves that ran side by side, with searches and `verify`.
- The first and last dates, the largest id, odd Unicode and dashes, values of 300 MB, and 200,000
  stays on one record.
- A search of a million records piped into `apply`, beside three builds, two of them of one index.
- Input that's slow, cut off or non-blocking; closed and full outputs; a build suspended for 75 s;
  and a search held up for 100 s across 300,000 changes.
- A catch-up file cut short or with a wild length, a lost `state`, and a folder reached by a link.

Power cuts weren't tried.
