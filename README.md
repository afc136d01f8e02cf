# readings

A crash-safe file store for climate readings. It keeps them in blocks, one for each sensor and
calendar month, with a summary of each block's lowest and highest value. A search opens only the
blocks that could match.

## Using it
Build it with `stet build`, and put tmp/main on your PATH as `readings`.

```console
$ readings db create
$ readings db add <<END
sensor,time,value
roof,2024-01-05T03:00:00Z,-7.25
roof,2024-07-01T14:00:00Z,83.5
roof,2024-07-01T23:00:00Z,19
END
saved 3 readings
$ echo roof,2024-07-01T14:00:00Z,38.5 | readings db correct
saved 1 reading
$ readings db search --min 35 --stats
sensor,time,value
roof,2024-07-01T14:00:00Z,38.5
read 1 of 2 blocks
$ readings db rebuild
rebuilt 2 summaries
$ readings db blocks
sensor,month,file,low,high
roof,2024-01,00000001.block,-7.25,-7.25
roof,2024-07,00000003.block,19,38.5
```

| Command | What it does |
|-|-|
| `create` | Makes an empty store. One that exists is left as it is, even if you may only read it, and gives 3 if its catalog is damaged |
| `add [FILE]` | Adds `sensor,time,value` lines, in any order, from a file or standard input |
| `correct [FILE]` | Replaces the values of readings that are there, from the same kind of lines |
| `remove [FILE]` | Takes out the readings that the same kind of lines name, as below |
| `search` | Prints the readings from `--min` to `--max`, both included and both optional, by sensor and then time. `--sensor NAME` keeps to one sensor, `--scan` ignores the summaries, and `--stats` says how many blocks were read. It can also keep to a period or a season, as below |
| `spells` | Prints the unbroken runs of the readings that a search would, as below |
| `rebuild` | Rechecks every block, and gives it an exact summary. One that's damaged, or can't be opened or read, keeps the summary that it had and is named, and the exit code is 3 |
| `blocks` | Lists each block's file and bounds, which are blank if it has no usable summary |
| `salvage FILE` | Prints the readings in one block's file, as a search would, and changes nothing. If FILE can't be read as a whole block, it prints nothing and exits with 3 |
| `give-up SENSOR MONTH` | Takes a block out of the store, if its file is missing, or is found to be damaged or overlong. MONTH is as `blocks` prints it, and a SENSOR that starts with `-` needs `--` before it. A block that's sound, or that the store doesn't have, is refused with 1 |

A write (an `add`, a `correct` or a `remove`) saves all of its changes or none, and `saved` or
`removed` means that every block that the input has a line for is on disk, even if the line changed
nothing. If one is interrupted, run it again. The exit code is 1 if the input was refused, 2 for a
mistake on the command line, and 3 if the disk failed or the store is damaged. It's 101 if `saved`,
`removed`, `rebuilt` or `gave up` couldn't be printed, though the work was done, 102 if memory ran
out, and 141 for a closed pipe.

The input's last line needs no line ending. So input that's cut inside its last value is saved as it
came: if the program that feeds `add` dies after the `3` of `38.5`, then 3 is saved.

With 10 million hourly readings in 15,000 blocks (150 MB, in the disk cache), adding them all took
3 s and 480 MB of memory. A search for hot hours read 250 blocks in 0.03 s, against 0.25 s for a
scan. A write holds its input and the blocks that it changes in memory, and a search its results.

## Removing readings
This takes out the 999.9s that a logger wrote when it had no reading.

```console
$ echo roof,2024-01-05T04:00:00Z,999.9 | readings db add
saved 1 reading
$ readings db search --min 999 | readings db remove
removed 1 reading
$ readings db rebuild
rebuilt 2 summaries
```

Each line takes out the reading with that sensor, time and value. Times and values are compared by
what they mean, so 999.90 is 999.9.
- If the store has another value at that sensor and time, the whole input is refused with 1. So an
  old list can't take out a reading that you've since corrected.
- A line whose sensor has no reading at that time does nothing, and nor does a repeated line. Neither
  is counted.
- A removed reading is as if it had never been added. A block leaves the store with its last reading.
  Any other keeps its wide bounds, so run `rebuild` to have searches skip it again.

With 11 million readings, that pipe took 1 s for 5,175 of them. Removing all the rest took 4 s and
250 MB.

## Periods, seasons and spells
This finds the summer heat waves of a site at -08:00: three or more days in a row that reach 35.

```console
$ readings site create
$ readings site add <<END
roof,2024-06-30T15:00:00-08:00,36
roof,2024-07-01T04:00:00-08:00,19
roof,2024-07-01T17:00:00-08:00,38.5
roof,2024-07-02T14:00:00-08:00,35
roof,2024-07-04T14:00:00-08:00,39
END
saved 5 readings
$ readings site spells --min 35 --days --at-least 3 --months 6,7,8 --offset -08:00
sensor,start,end,length,low,high
roof,2024-06-30,2024-07-02,3,35,38.5
```

`spells` takes all of `search`'s options, including these. A reading has to meet every limit given.

| Option | What it does |
|-|-|
| `--from WHEN`, `--until WHEN` | Keep to a period, which includes `--from` and not `--until`. WHEN is a time as in the input, or a date such as `2024-07-01` for that day's start. `--from` has to be the earlier |
| `--months 12,1,2` | Keeps to those months of every year |
| `--offset -08:00` | Gives the site's fixed offset from UTC, which decides where days and months begin. The default is UTC. Times still print in UTC, and blocks stay UTC months |

A block is opened only if some moment of its month meets all of these limits, even with `--scan`.

A match is a reading that the search would print, and a spell is an unbroken run of one sensor's
matches. Spells print by sensor and then start, with the first and last match's times, the number of
matches, and their lowest and highest values. Any stored reading that isn't a match breaks a run,
even in a block that isn't opened. A month that was given up or never written is just time without
readings, and `--from` and `--until` cut a spell short.

| Option | What it does |
|-|-|
| `--gap 90m` | More than this between two matches also breaks a run. It's a whole number of `s`, `m`, `h` or `d`, and `1h` by default |
| `--days` | Finds runs of consecutive days that each have a match, so cool nights break nothing. `start` and `end` are dates, and `length` counts days. It can't be used with `--gap` |
| `--at-least N` | Prints only the spells whose length is N or more |

`spells` waits, warns, gives `--stats` and fails as a search does. With 11 million readings, finding
heat waves took 0.02 s, and spells of every reading 0.4 s. It holds one block and its spells in
memory, even those that `--at-least` leaves out: 11 million spells took 5 s and 850 MB.

## The files
- `N.block` is one version of one block, and never changes. A write makes new files and syncs them.
- `catalog` names each block's current file and its CRC-64. Replacing it is what commits a write.
  It also lists the files that were given up, and counts the blocks that removals emptied. Older
  stores still open, but a build from before `remove` can't read a catalog that this one has saved.
- `summaries` is saved last. Each record has its own CRC-64, and names the version of the block that
  it describes. A block whose record is missing, damaged or out of date is scanned until a rebuild.
- `gate` is an empty folder, which a waiting writer locks so that new searches can't keep it out.
  A write, a rebuild or a give-up makes it if it's missing, even one that's then refused, on a turn
  that it shares with searches.
- `set-aside` gets each block file whose number the catalog never gave out. That's a killed write's
  leftover, or a block that's newer than the catalog. A write or a rebuild moves it there unchanged,
  and warns. If it can't, a write saves nothing and exits with 3, and a rebuild warns and goes on.
  A second `N.block` is named `N-2.block`. Nothing there is ever replaced, removed or searched, and
  you may delete it. The next section has the rarer leftovers that go there too.

## Recovering from damage
A damaged block or catalog is noticed, but can't be repaired. It's best to back up and restore the
whole folder.

**To restore a backup,** swap it in, as with `mv db db.old; mv backup db`. A command that's running or
waiting stays in the folder that it opened, so what it saves is then in db.old. Copying files into a
store that's in use isn't safe, and can lose readings.

**A fresh copy,** as from `cp -r backup db`, is only in memory for a while. A write syncs the catalog,
the folder's name and the blocks that it has lines for. To make the rest safe, run `sync`, or
`readings db rebuild`, which syncs every block that opens. Use `sync` if you copied a folder above the
store too, or reach the store as `.` or by a link, since no command syncs those names. If the disk
fails to sync a copy, make it again: a second sync can succeed without writing what the first lost.

**If a block is damaged,** a search that has to open it prints nothing and names its file. One whose
range the block's summary rules out succeeds, as does one for other times. If you have no backup of
that file:
1. Run `readings db give-up roof 2024-07`. The file goes to db/set-aside, and the month is as if it
   had never been written. If that's interrupted, the block is given up or is still damaged.
2. Add the month's readings again, if you have them.

**If a block's file is there but can't be opened or read,** for whatever reason, it may still be sound.
So `give-up` changes nothing, gives the file and the error, and exits with 3. To give the block up
anyway, move the file out of the store and run `give-up` again.

**If a removal is interrupted just after it's saved,** its blocks' old files can be left behind. They
have times that the store no longer does, so the next write or rebuild moves them to db/set-aside,
and warns. The readings stay removed, unless you `salvage` those files and add them again.

**If you've put back an older `catalog`,** searches go by the catalog that's there, even an old one.
They leave out what was saved since, with no warning, and report a block that has changed since as
missing. To get those readings back:
1. Run `readings db rebuild`, which moves the newer files into db/set-aside.
2. Look each over with `readings db salvage db/set-aside/00000003.block`. No checksum vouches for
   them, and a file may be from a killed write, which was never saved.
3. `give-up` any block that the rebuild reported missing, since a write to it would fail.
4. Pipe the files that you want from `salvage` into `readings db add`.

**If you write under an older `catalog` and then return to the newer one,** that write's files can
have numbers that the newer one has replaced. The next write or rebuild deletes such a file if it
isn't a whole block, or if the store has a later, sound version with all of its times, and otherwise
sets it aside. So a file that differs only in its values is lost: `salvage` it first if you want it.

## What's proved
**Writes**
- `saved` or `removed` is printed only after a catalog is saved that has the whole write. Every
  reading goes to the block of its sensor and month. A block that changes gets a new file, which reads
  back as the old block with those changes, or leaves the store if it's now empty. Other blocks stay
  as they were.
- Nothing is written if a line was refused, or if reading the input gave an error. If the program
  that feeds a pipe dies, there's no error, and the input just looks finished.
- Adding loses, changes and invents no reading. Correcting changes just the readings that it names,
  and the later of two lines wins.
- Removing takes out every reading that it names, and loses, changes and invents no other. It saves
  nothing if any line's time had another value.
- The store refuses well-formed input only if a time would have two values, has nothing to correct,
  or has another value than the one to remove, and then it has changed no file.
- A write replaces the catalog at most once, after syncing the folder, its name and the file of each
  block that the input has a line for, changed or not. It removes no file between writing a block and
  committing it.

**Searches**
- A search goes through every block in the catalog, by sensor and then time, and gives exactly what
  reading each would. That assumes that a summary is true if it has a good checksum and names its
  block's current version. `--scan` doesn't need that. With a period or a season, it also assumes that
  each block's readings are in its month, which is where a write puts them.
- It opens a block just when it's the right sensor's, some moment of its month meets all of the time
  limits, and the summary that was found for it, if any, doesn't rule it out. Finding the summaries
  is only tested.
- `--months` goes by the site's clock. That a date in `--from` or `--until` means the site's midnight
  is only tested.
- It fails just when it can't get the lock, the catalog or a block that it opens, and so never over
  the summaries. It prints the header and then each block's lines, or nothing if the search failed.

**Spells**
- Of all the matches that reading every block would give, each is in exactly one spell. No spell has
  a break inside it, two spells meet only at a break, and each has its matches' sensor, ends, count,
  low and high. That assumes what a search does, and that no block is empty.
- `spells` chooses the blocks to open by the same rule as a search, fails for the same reasons, and
  changes no file.
- It prints the header and a line for each spell whose length reaches `--at-least`, or nothing if it
  couldn't read the store.
- It's only tested that breaks go by the `--gap`, `--days` and `--offset` that you gave, and that a
  length in days is right.

**Summaries**
- Whatever the file's bytes are, a block gets bounds only from a record that has a good checksum and
  names its current version. Damage to other records doesn't hide that one, as long as it keeps its
  place in the file.
- Writes and rebuilds add no false record: each that they save was there already for that version of
  its block, or covers all that the version holds.
- A write never narrows the bounds that it read, and gives none to an existing block that had none.
- A rebuild reads no block until that block and the catalog are synced. It gives each block that it
  can open and read its exact bounds, changes no other summary, and saves the catalog that it found.
  It gives up only if it can't lock or save the store, read its catalog, or sync the folder and the
  blocks that opened. It counts as incomplete just when it couldn't open or read a block.

**Recovery**
- A write or a rebuild deletes a block's file in only two cases, which both go by the file's number.
  Either the catalog that it has saved once used that number, no longer does and didn't give it up,
  or the number is new and this write has just tried to make the file.
- They set aside no file that the catalog names, and a write makes no block if a move has failed.
  A file is set aside only by a rename that can't replace another. That they find every file that
  should be set aside is only tested.
- `give-up` moves a file or changes the catalog only if that block's bytes were found to be damaged
  or overlong, or its file is missing and isn't in the folder's listing. Any other error in reading
  it stops the command. It takes out no other block, moves no other file, removes none and saves no
  summaries.
- `gave up` is printed only after any move is synced, and then a catalog without the block is saved.
  A block is refused only if it's absent, was read whole or gave an error, and then no file has
  changed.
- `salvage` changes no file. It prints the header and the lines of the block that it decoded, or
  nothing if it couldn't. An undamaged file decodes to its readings, if they're in its month and its
  sensor's name is allowed.

**Files**
- The calls that read and change the catalog, the blocks and the summaries can't be made without a
  lock, apart from `salvage`'s. They go through the open folder that was locked, and never by its
  path. Each operation but `salvage` locks its store once, and only a search, `spells` or a list
  shares the lock.
- A catalog, a block and each summary record decode to what was encoded.
- Only `create`, a write, a rebuild or a give-up changes the store's files, and `create` does so only
  if it found no catalog and the folder was empty. A catalog is only ever replaced in one step.

**Where the proofs stop.** Each is about one command's calls, and knows nothing of the disk. That a
later command reads what an earlier one wrote, and so that no record ever becomes false, rests on
the disk, the lock and the checksums. The proofs begin after the options and the input's lines are
parsed, and end before matches and spells are written as CSV.

They also assume that nothing else changes the files in the store's folder while a command runs.

## What's checked as it runs
Every checksum, on each read. They catch accidents, and not deliberate forgery. A block's readings
are also checked to be in order, and a catalog's numbers to be ones that it has given out.

## What's only tested
- That this order of steps survives kills, power cuts and failing disks, and that the system's lock
  keeps commands apart. These are simulated at each file operation, and the built program is also
  really killed.
- That a command stays in its folder, at whichever file operation a backup is swapped in.
- That a write's blocks outlast a power cut in a fresh copy, and that a rebuild goes on past each kind
  of file that can't be opened, in small stores and large.
- That a writer gets its turn, however searches overlap, and that damage which lengthens the
  summaries' file doesn't make a command read more.
- That a block or catalog that damage has lengthened, by up to a terabyte, is reported like any other
  damage. One over 64 MiB is only read into memory once its contents are found to end where it does.
- That a file whose number was replaced really is the replaced version, after catalogs have been
  swapped back and forth. "Recovering from damage" says where that can't be told.
- That the other blocks' summaries are still found after a give-up, or a removal that empties a block
  and can't save them.
- That a store answers searches and spells after a removal like one that never had those readings,
  and reads as few blocks once it's rebuilt.
- That a checksum notices damage, that an undamaged store can be read, and that a search does find
  the summaries that let it skip blocks.
- Searches with periods and seasons, and spells, against a plain table, with summaries that are exact,
  wide, missing or damaged. The days just outside the years 0 to 9999 have tests of their own.
- The command line, splitting the input into lines, reading and printing CSV, naming the files, and
  the messages, counts and exit codes.
- The whole store and its bounds against a plain table, through generated histories of writes,
  crashes and damage. They have times from the years 0 to 9999, the last microsecond of a month,
  fractions, the largest values, and searches with open ends, `--sensor` and `--scan`.
- Twenty years of hourly readings from 1960, and their spells and heat waves, through the built
  program, against awk.
