# Reviews

## 2027-01-09, at 4bd4f93

### Bugs

**1. A registry that's put in another's place during a write loses all its records.**

    registry init; registry generate 1000000 | registry apply
    registry index create home address moved_in
    registry -s next init; registry generate 1000 | registry -s next apply   # saved 1000
    registry index build home &
    sleep 0.3; mv registry.db old; mv next registry.db; wait
    registry status; registry get 1

- Right: the build may fail, or go on in `old`, but the 1,000 records are still there. They were
  reported as saved, their folder was only renamed, and nobody asked to change them.
- Seen, in 9 of 10 runs like this: `status` says `1,000,000 records`, and `get 1` exits with 4:
  `the registry is damaged: the file of pages ends before page 18974`. `verify`, `put` and
  `index drop` also exit with 4. The folder's own `state` has been overwritten, so no command gets its
  records back. `old` is sound.
- It also happens if registry.db is a symbolic link that's switched to the other folder in one
  rename (4 of 5 runs). And it ruins a backup of the same registry that's moved into place while
  `apply` is running (3 of 3): `search` then prints none of its million records, and exits with 4.

**2. A burst of updates takes minutes, where seconds would do.**

    registry init; registry generate 2000 | registry apply
    for i in $(seq 2000); do registry set $i name=C & done; wait

- Right: a few seconds. On the same four cores, these updates take 5 s one after another, and 8 s
  when they're all started at once with `flock lk` in front of each.
- Seen: 154 s. On a million records, 200 at once took 0.3 s, 500 took 2 s, 1,000 took 18 s and 2,000
  took 137 s. So the more that are waiting, the fewer are served each second. All were saved.

### For the owner to decide
Each of these can hurt, but needs someone to have put or changed files in the registry's folder.
- **Catch-up entries that have changed places**, the gap that README.md names. Create an index on
  `address`, put record 1 at 1 Elm St, set it to 2 Oak St and back, and swap the second and fifth
  entries of catch-up-1. `verify` says `ok` and the build says `ready`, but
  `search 'address=1 Elm St'` finds nobody, while `--scan` finds record 1. Only then does `verify`
  name the index.
- **A catch-up file from another copy of the registry.** Create a unique index on `national_id`, put
  record 1 with N1, and copy the folder. Put record 2 with N1 in the original and with N2 in the copy,
  and copy the copy's catch-up-1 over the original's. The build says `ready` although both records
  have N1, and a search for N1 finds one. `verify` does notice. Should a build check before it switches?
- **`init` accepts a folder that has other files in it.** A file of the user's named `catch-up-2026`
  was then deleted without a word, by an `index drop` of an index that didn't exist.

### Tried, with nothing wrong
- 160 random runs of 400 commands against a separate model: all five changes, batches, refusals,
  small build steps, conflict reports, `--skip-empty`, searches on a day or none, and `verify`.
- About 3,000 SIGKILLs of builds, drops and moves that ran side by side, with searches and `verify`.
- The first and last dates, the largest id, odd Unicode and dashes, values of 300 MB, and 200,000
  stays on one record.
- A search of a million records piped into `apply`, beside three builds, two of them of one index.
- Input that's slow, cut off or non-blocking; closed and full outputs; a build suspended for 75 s;
  and a search held up for 100 s across 300,000 changes.
- A catch-up file cut short or with a wild length, a lost `state`, and a folder reached by a link.

Power cuts weren't tried.

## 2027-01-09, a second review, at 1ccd80d

The code is the same as above, so those bugs still stand.

### Bugs

**1. While one waiting writer is suspended, the others are served out of order, and an earlier update
overwrites a later one.**

    registry init; registry generate 5000000 | registry apply
    registry index create home address moved_in
    registry index build home --step-size 5000000 --steps 1 & jobs=$!   # one long turn
    sleep 0.2; registry delete 9 & sleep 0.1; kill -STOP $!             # as Ctrl-Z does
    for a in First Second Third; do registry set 7 address=$a & jobs="$jobs $!"; sleep 0.2; done
    wait $jobs; registry get 7

- Right: the address is `Third`. NOTES.md says that writers get their turns in the order that they
  asked, and that one that's suspended while it waits is just passed over.
- Seen, in 10 runs: `First` 8 times and `Second` twice, with no warning. Without the `kill -STOP`,
  it was `Third` all 10 times.
- Five puts that joined the queue 0.1 s apart were saved in orders such as 5, 3, 1, 4, 2 (5 of 5
  runs). Beside three builds, a `set` waited through two steps of one build in 6 of 8 runs, where
  NOTES.md allows one. With nobody suspended, it was always one.

**2. Nothing can be written if the `--store` folder is spelled with `/.` at the end.** This is minor.

    registry init; registry generate 3 | registry apply
    registry -s registry.db/. set 1 name=x

- Right: it's saved, as it is with `-s registry.db/`, or with `-s .` from inside the folder. `status`,
  `get`, `search` and `verify` all accept this spelling.
- Seen: exit 4, with `"(an invalid path, such as one with a name that's empty, . or .., or contains a
  slash)": the path or the operation is invalid`. The same goes for `init`, and `delete` and each
  `index` command also exit with 4.

### For the owner to decide
- **A copy made while the registry is open is unusable**, and no page says how to back up one that
  never closes. `cp -r` of five million records beside an `apply` succeeded, but `verify` found the
  copy damaged in 5 of 5 runs. The original was sound.
- **A write to a copy made of hard links ruins the original.** Load 100,000 records, run
  `cp -al registry.db copy`, and apply 20,000 changes to the original, which `verify` then passes.
  `registry -s copy set 1 name=x` fails as damaged, but has already cut the shared file of pages
  short. A `search` of the original then prints no record.
- **A suspended waiter makes a build take minutes.** NOTES.md's half a second for each turn took a
  build on five million records from 3 s to 256 s, and nothing says why it's slow.
- **An index's page that the disk can't read isn't blamed on the index.** With EIO on those reads, a
  search says only `"registry.db/pages": the system reported an error`, as it would for the records.
  So a user with a bad sector isn't told that `index drop` could help.
- **A search by number can pass over the index on numbers.** With indexes `b` on `born` and `who` on
  `national_id`, `search national_id=… born=1900-01-01..` goes by `b`. On five million records it
  took 1.4 s, against 0.14 s for a scan. The answer was right.

### Tried, with nothing wrong
- 251 random runs (29,000 commands) against a separate model, aimed at deep trees: values of about
  half a page to five pages, ids up to the largest, mass deletes, builds of 256 runs and more at
  `--step-size 1`, and up to 12 searches held open at different commits.
- About 4,900 failures (EIO, ENOSPC, EINTR, EMFILE, ENOLCK) put into the built program by strace, at
  each file call of `init`, `move`, `apply`, create, drop, each kind of build step, `search` and
  `verify`. Each left the old state or the new one, and exit 0 always meant the new. Also `ulimit -f`.
- SIGINT, SIGTERM and SIGHUP. Input by pipe, socket and terminal, cut at random bytes about every
  50 ms, with `apply` stopped and resumed.
- Some 30 other spellings of `--store`, odd spellings of ids, and the limits of the options.
- The order of up to 300 waiting writers, with none suspended.
- On five million records: an index created before the load (30 s to build, against 3 s), a report of
  35,429 conflicts (16 s), and deleting every record under three indexes (114 s).
- The programs from before stays and before `--skip-empty` refuse what they don't know, and harm nothing.

Real power cuts, a disk that's really full, and a second user weren't tried.
