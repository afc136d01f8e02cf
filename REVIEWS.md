# Reviews

## 2027-01-06, at 541e628

### Bug: restoring a backup during a write or a rebuild destroys the backup's readings
README.md's advice is to restore the whole folder. Do that while a command is syncing its blocks:

```sh
readings db create
echo roof,2024-07-01T13:00:00Z,36 | readings db add
cp -r db backup
echo roof,2024-07-01T14:00:00Z,37 | readings db add
seq -f 's%g,2024-07-01T13:00:00Z,20' 15000 | readings db add &
until [ -e db/00015002.block ]; do :; done
mv db db.old; mv backup db; wait
```

**The right answer** is for the `add` to fail, or to be whole in one of the two folders, and for db
still to have roof's 36. Acknowledged writes have to survive (SPEC.md, and rule 2 in NOTES.md), and
no write to the backup had replaced its block (rule 7).

**What it did,** in 5 runs of 5, was print `saved 15,000 readings` and exit with 0, with no warning.
- The backup's catalog was overwritten, and its only block's file was deleted, not set aside.
  `readings db search --sensor roof` says that 00000002.block is missing or damaged.
- Neither store finds the saved readings. `search --sensor s1` fails in db, and prints only the header
  in db.old, where a rebuild moves their 15,000 files to set-aside.

With 14,400 blocks, a `remove` also left the restored store with a block missing, and exited with 0.
So did a `rebuild` in its first 0.05 s, which exited with 3. Swaps at the other moments that I tried
cost no reading. Nor did a swap made inside `flock db/ sh -c '…'`.

### Gaps for the owner to decide
I saw each of these. README.md or NOTES.md gives the rule, so they aren't counted as bugs.
- **Input that's cut short is saved.** `printf 'roof,2024-07-01T13:00:00Z,3'` into `correct` turned
  36 into 3. `remove` refuses that line. If the search in `search | remove` fails on a damaged block,
  its error is followed by `removed 0 readings`, and the pipe exits with 0.
- **An older catalog hides newer readings.** With one put back, `search --min 35` left out a saved 40,
  with no warning.
- **Rule 7's limit loses a saved correction.** I copied an old backup over the store, corrected a
  value, and copied a newer backup over that. `rebuild` deleted the correction's file, with no warning.
- **`give-up` takes out a sound block that it may not read.** A block's file that's moved out of the
  folder and linked back is refused as `access is denied`, and can then be given up. The file survives.
- **A damaged catalog has no way back but a backup,** or `salvage` on each file. A build from before
  `remove` also calls a sound catalog damaged, once this one has saved it.
- **`remove` compares values when its turn comes,** and the ticket says "when the command began". A
  reading was 37 when `remove` started, and was corrected to 999.9 while it waited for its input. A
  line with 999.9 then removed it.

### What else was tried, with no bug found
- 130,000 random steps against a model in Python: all three writes, `search | remove`, rebuilds, damaged
  and stale summaries, and searches and spells with periods, seasons and offsets at the ends of months.
- About 80 odd inputs through `add`, `search` and `remove`: quotes, byte-order marks, bare CRs, leap
  seconds, the years 0 and 9999, and the largest values.
- A kill, an I/O error and a full disk at each file call of the three writes and `rebuild`, 2,900 runs
  in all. For power cuts, I only read the order of a removal's syncs in a trace.
- Six callers adding, removing and rebuilding at once. A store behind a link, one inside another, a
  hard-linked copy, files cut short, and a store made by the build before `remove`.
- 300,000 blocks, and one block of 27 million readings. No command took over 20 s.

## 2027-01-07, at 37d84d4
The code hasn't changed since the review above, so its bug is still open. I found four smaller ones.
None gave a search an answer that reading every block wouldn't.

### Bug: in a store that was just restored, `saved` is printed for readings that aren't on disk
Restore a backup, and then add the logger's whole file again to catch up. This is on ext4.

```sh
readings backup create
echo roof,2024-07-01T13:00:00Z,36 > in.csv
readings backup add in.csv
cp -r backup db
echo roof,2024-08-01T13:00:00Z,37 >> in.csv
readings db add in.csv
filefrag -v db/*.block
```

**The right answer** is for both readings to be on disk once `saved 2 readings` is printed. README.md
says that's what `saved` means, and rule 2 says that no power cut then takes them away.

**What it did,** in 5 runs of 5, was print that while July's block was only in memory. `filefrag`
shows 00000001.block as `unknown_loc,delalloc`, so it had no place on the disk yet, though the catalog
that names it was synced. I couldn't cut the power, so I saw the exposure and not a loss. It lasts
until the system writes the copy out, or until a `rebuild`.

### Bug: `create` changes a store that exists
Make a store with the build at 6be13c0, which is from before `remove`, and add a reading. Then run
this build's `readings db create`, as a script might before it searches.

**The right answer** is to leave it alone. NOTES.md says "On a store that exists, it changes no file."

**What it did** was replace the catalog with different bytes (48 became 51), and exit with 0. The
older build, which could still search the store just before, now says `db/catalog is damaged`. On a
store of this build's, the catalog is replaced by a new file too.

### Bug: a later search goes ahead of a waiting write
```sh
readings db create
echo roof,2024-07-01T13:00:00Z,83 | readings db add
seq -f 's%g,2024-07-01T13:00:00Z,20' 100000 | readings db add &
until [ -e db/00000002.block ]; do :; done
readings db search --sensor roof > /dev/null & sleep 0.2
echo roof,2024-07-01T13:00:00Z,38 | readings db correct & sleep 0.2
readings db search --sensor roof; wait
```

**The right answer** from the last search is 38. NOTES.md says of a waiting write that "later searches
wait for it", and README.md that new searches can't keep it out.

**What it did,** in 5 runs of 5, was print 83. It gave the corrected value when the write was the only
one waiting. No writer starved: with up to 3 writers and 12 searches in loops, the slowest took 1.9 s.

### Bug: a store's path can't end in `/.`
**The right answer** to `readings db/. search` is that of `readings db search`, as it is for `db/./`,
and for `.` inside the store. A script gets such a path from `"$top/$sub"` when `sub` is `.`.

**What it did** was print `"(an invalid path, such as one with a name that's empty, . or .., or
contains a slash)": the path or the operation is invalid`, and exit with 3, which README.md keeps for
a failed disk or a damaged store. `create`, `add`, `correct` and `rebuild` give that error too.

### Gaps for the owner to decide
I saw each of these. NOTES.md has a rule that can be read to allow it, so they aren't counted as bugs.
- **One block that can't be opened stops a whole rebuild.** It exits with 3 and rebuilds no summary,
  in stores of 3 and of 40 blocks. I saw it with a block's file that was moved out and linked back, and
  with EIO or EACCES injected on opening one. NOTES.md says both that a rebuild goes on past a block
  that "can't be read", and that it changes no summary "if it can't sync the blocks". A test expects
  the second.
- **`give-up` takes out a sound block over a passing error.** With ENOMEM, ETIMEDOUT or ESTALE injected
  on its reads, as a network disk might give, it printed `gave up`. The file survives in set-aside.
- **A leap second is another reading's time.** A `correct` at 2016-12-31T23:59:60Z changed the reading
  at 2017-01-01T00:00:00Z, with no warning. An `add` with different values at the two is refused whole.
- **A no-break space after a name makes another sensor,** which looks the same when it's printed.
  `search --sensor roof` then leaves out that reading. Other spaces beyond ASCII are kept too.

### What else was tried, with no bug found
- A kill, an I/O error and a full disk at each file call of `create` and `give-up`, 651 runs in all,
  each followed by recovery. Six `create`s at once, 50 times.
- Every change of one byte in a block's file, through `salvage`, 18,000 in all. None caused a panic or
  a shorter list.
- Each control, format and space character at the start, middle and end of a sensor's name, through
  `add`, `search --sensor` and `search | remove`. About 70 odd values, times and options.
- Closed, full and non-blocking standard streams, input from a named pipe or a link, signals during
  the input, and stalls of 70 s in the input, a read, a sync and a rename.
- A folder, a pipe or a link in place of each of the store's files. A pipe in place of the catalog
  makes commands hang, which I don't count.
- Files past the 64 MiB where they're measured first: a catalog after a give-up and a removal, and a
  block from 1969 with the largest values of both signs.
