# Reviews

## 2027-01-06, at 541e628

### Bug: restoring a backup during a write or a rebuild destroys the backup's readings
README.md's advice is to restore the whole folder. Do that while a command is syncing its blocks:

```sh
readings db create
echo roof,2024-07-01T13:00:00Z,36 | readings db add
cp -r db backup
echo roof,2024-07-01T14:00:00Z,37 | readings db add
seq -f 's%g,2024-07-01T13:00:00Z,20' 15000 | readings db add &
until [ -e db/00015002.block ]; do :; done
mv db db.old; mv backup db; wait
```

**The right answer** is for the `add` to fail, or to be whole in one of the two folders, and for db
still to have roof's 36. Acknowledged writes have to survive (SPEC.md, and rule 2 in NOTES.md), and
no write to the backup had replaced its block (rule 7).

**What it did,** in 5 runs of 5, was print `saved 15,000 readings` and exit with 0, with no warning.
- The backup's catalog was overwritten, and its only block's file was deleted, not set aside.
  `readings db search --sensor roof` says that 00000002.block is missing or damaged.
- Neither store finds the saved readings. `search --sensor s1` fails in db, and prints only the header
  in db.old, where a rebuild moves their 15,000 files to set-aside.

With 14,400 blocks, a `remove` also left the restored store with a block missing, and exited with 0.
So did a `rebuild` in its first 0.05 s, which exited with 3. Swaps at the other moments that I tried
cost no reading. Nor did a swap made inside `flock db/ sh -c '…'`.

### Gaps for the owner to decide
I saw each of these. README.md or NOTES.md gives the rule, so they aren't counted as bugs.
- **Input that's cut short is saved.** `printf 'roof,2024-07-01T13:00:00Z,3'` into `correct` turned
  36 into 3. `remove` refuses that line. If the search in `search | remove` fails on a damaged block,
  its error is followed by `removed 0 readings`, and the pipe exits with 0.
- **An older catalog hides newer readings.** With one put back, `search --min 35` left out a saved 40,
  with no warning.
- **Rule 7's limit loses a saved correction.** I copied an old backup over the store, corrected a
  value, and copied a newer backup over that. `rebuild` deleted the correction's file, with no warning.
- **`give-up` takes out a sound block that it may not read.** A block's file that's moved out of the
  folder and linked back is refused as `access is denied`, and can then be given up. The file survives.
- **A damaged catalog has no way back but a backup,** or `salvage` on each file. A build from before
  `remove` also calls a sound catalog damaged, once this one has saved it.
- **`remove` compares values when its turn comes,** and the ticket says "when the command began". A
  reading was 37 when `remove` started, and was corrected to 999.9 while it waited for its input. A
  line with 999.9 then removed it.

### What else was tried, with no bug found
- 130,000 random steps against a model in Python: all three writes, `search | remove`, rebuilds, damaged
  and stale summaries, and searches and spells with periods, seasons and offsets at the ends of months.
- About 80 odd inputs through `add`, `search` and `remove`: quotes, byte-order marks, bare CRs, leap
  seconds, the years 0 and 9999, and the largest values.
- A kill, an I/O error and a full disk at each file call of the three writes and `rebuild`, 2,900 runs
  in all. For power cuts, I only read the order of a removal's syncs in a trace.
- Six callers adding, removing and rebuilding at once. A store behind a link, one inside another, a
  hard-linked copy, files cut short, and a store made by the build before `remove`.
- 300,000 blocks, and one block of 27 million readings. No command took over 20 s.
