# readings

`readings` is a command that stores years of climate readings, and finds the unusual ones without
reading the rest. It keeps one block for each sensor and calendar month, with a summary of the
block's lowest and highest value. A search opens only the blocks that could match, and gives the same
answer as reading them all. Once it says that a write is saved, a crash or a power cut won't lose it.

## Finding the hot hours
Build the program, put it on your PATH, and move to an empty folder.

```sh
stet build
cp tmp/main tmp/readings
PATH="$PWD/tmp:$PATH"
cd "$(mktemp -d)"
```

Now make a store called `db`, add some readings, correct a mistyped one, and search for those of 35
or more. The search skips January, whose summary rules it out.

```console
$ readings db create
$ readings db add <<END
sensor,time,value
roof,2024-01-05T03:00:00Z,-7.25
roof,2024-07-01T14:00:00Z,83.5
roof,2024-07-01T23:00:00Z,19
END
saved 3 readings
$ echo roof,2024-07-01T14:00:00Z,38.5 | readings db correct
saved 1 reading
$ readings db search --min 35 --stats
sensor,time,value
roof,2024-07-01T14:00:00Z,38.5
read 1 of 2 blocks
```

A write only ever widens a block's bounds, so July's still reach 83.5. A rebuild makes them exact.

```console
$ readings db rebuild
rebuilt 2 summaries
$ readings db blocks
sensor,month,file,low,high
roof,2024-01,00000001.block,-7.25,-7.25
roof,2024-07,00000003.block,19,38.5
```

## What's proved, and what's only tested
`stet prove` shows that these hold for every input:
- **A search gives exactly what reading every block would,** and prints nothing if it can't read the
  store. That assumes that an undamaged, up-to-date summary is true, and that each reading is in its
  month's block. It's also proved that writes put readings there, and add no false summary.
- **Each match is in exactly one spell,** and spells end at breaks and nowhere else. That also assumes
  that no block is empty.
- **A write makes just the changes that you gave it.** It syncs its blocks, commits them in one step,
  and only then prints `saved` or `removed`. Input that's refused changes no reading.
- **A write never narrows a block's bounds.** A rebuild narrows them only once it has synced the block
  and read all of it, and goes on past any block that it can't read.
- **A damaged or out-of-date summary isn't used,** and never makes a search fail.
- **A block's file is only deleted** if its number is one that the saved catalog has replaced, or the
  same write has just tried to make it. Setting a file aside never replaces another.
- **`give-up` takes out only the block that you name,** and only if it was found damaged or missing.
- **The catalog, blocks and summaries are only reached under the store's lock,** except by `salvage`.
  Searches, `spells`, `blocks` and `salvage` change no file.

Each proof is about one command's calls, and assumes that nothing else changes the store's files
meanwhile. The catalog, its blocks and the summaries are checked against their checksums each time
that they're read. That catches accidents, and not deliberate forgery.

The rest is only tested, by `stet test --scripts`:
- The store survives kills, power cuts, failing disks and a restored backup. Those are simulated at
  each file operation, and the built program is also really killed.
- The system's lock keeps commands apart, and a write gets its turn however searches overlap.
- Checksums notice damage, even damage that makes a file a terabyte long.
- Searches find the summaries that let them skip blocks. Writes and rebuilds find every file to set
  aside, and tell it from a version that really was replaced.
- Options and CSV are read and printed correctly, with the right messages, counts and exit codes.
  That includes where a date begins, which `--gap`, `--days` and `--offset` a spell goes by, and its
  length in days.
- The whole store agrees with a plain table through generated histories of writes, crashes and
  damage, and with awk over twenty years of hourly readings.

## Commands
Each command is run as `readings STORE COMMAND`. NOTES.md has the finer rules.

| Command | What it does |
|-|-|
| `create` | Makes an empty store. One that exists is left as it is, even if you may only read it, and gives 3 if its catalog is damaged |
| `add [FILE]` | Adds `sensor,time,value` lines, in any order, from a file or standard input |
| `correct [FILE]` | Replaces the values of readings that are there, from the same kind of lines |
| `remove [FILE]` | Takes out the readings that the same kind of lines name |
| `search` | Prints the matching readings, by sensor and then time |
| `spells` | Prints the unbroken runs of those matches, by sensor and then start |
| `rebuild` | Gives every block an exact summary. One that's damaged, or can't be opened or read, keeps the summary that it had and is named, and the exit code is 3 |
| `blocks` | Lists each block's file and bounds, which are blank if it has no usable summary |
| `salvage FILE` | Prints the readings in one block's file. If that isn't a whole block, it prints nothing and exits with 3 |
| `give-up SENSOR MONTH` | Takes out a block whose file is missing, damaged or overlong. MONTH is as `blocks` prints it, and a SENSOR that starts with `-` needs `--` before it. A sound or unknown block is refused with 1 |

The exit code is 1 if the input was refused, 2 for a mistake on the command line, and 3 if the disk
failed or the store is damaged. It's 101 if `saved`, `removed`, `rebuilt` or `gave up` couldn't be
printed, though the work was done, 102 if memory ran out, and 141 for a closed pipe.

### Writing
A write is an `add`, a `correct` or a `remove`. It saves all of its changes or none, so if one is
interrupted, run it again. The input's last line needs no line ending, so input that's cut short is
saved as it came: if the program that feeds `add` dies after the `3` of `38.5`, then 3 is saved.

You can pipe a search into a write. This takes out the 999.9 that a logger wrote for no reading.

```console
$ echo roof,2024-01-05T04:00:00Z,999.9 | readings db add
saved 1 reading
$ readings db search --min 999 | readings db remove
removed 1 reading
```

`remove` compares times and values by what they mean, so 999.90 is 999.9. If the store has another
value at that sensor and time, the whole input is refused, so an old list can't take out a reading
that you've since corrected. A repeated line, or one whose time has no reading, does nothing and isn't
counted. A removed reading is as if it had never been added, but its block keeps its wide bounds, so
run `rebuild` to have searches skip it again.

### Searches and spells
`search` and `spells` both take these options, and a match has to meet every limit that's given.

| Option | What it does |
|-|-|
| `--min VALUE`, `--max VALUE` | Keep to a range of values, which includes both ends |
| `--sensor NAME` | Keeps to one sensor |
| `--from WHEN`, `--until WHEN` | Keep to a period, which includes `--from` and not `--until`. WHEN is a time, or a date such as `2024-07-01` for that day's start. `--from` has to be the earlier |
| `--months 12,1,2` | Keeps to those months of every year |
| `--offset -08:00` | Gives the site's fixed offset, which decides where days and months begin. The default is UTC. Times still print in UTC, and blocks stay UTC months |
| `--scan` | Ignores the summaries, but still skips other sensors and times |
| `--stats` | Says how many blocks were read |

A spell is an unbroken run of one sensor's matches. Any stored reading that isn't a match breaks a
run, and `--from` and `--until` cut one short. A month that was given up or never written is just
time without readings. `spells` waits, warns and fails as a search does, and has three more options.

| Option | What it does |
|-|-|
| `--gap 90m` | Also breaks a run where matches are further apart than this. It's a whole number of `s`, `m`, `h` or `d`, and `1h` by default |
| `--days` | Finds runs of consecutive days that each have a match, so cool nights break nothing. `start` and `end` are then dates, and `length` counts days and not matches. It can't be used with `--gap` |
| `--at-least N` | Prints only the spells whose length is N or more |

This finds the summer heat waves of a site at -08:00: three or more days in a row that reach 35.

```console
$ readings site create
$ readings site add <<END
roof,2024-06-30T15:00:00-08:00,36
roof,2024-07-01T04:00:00-08:00,19
roof,2024-07-01T17:00:00-08:00,38.5
roof,2024-07-02T14:00:00-08:00,35
roof,2024-07-04T14:00:00-08:00,39
END
saved 5 readings
$ readings site spells --min 35 --days --at-least 3 --months 6,7,8 --offset -08:00
sensor,start,end,length,low,high
roof,2024-06-30,2024-07-02,3,35,38.5
```

### Time and memory
A write holds its input and the blocks that it changes in memory, and a search holds its results.
`spells` holds one block and all of its spells, even those that `--at-least` leaves out. A block or
catalog over 64 MiB is only read into memory once its contents are found to end where the file does.

Ten million hourly readings make 15,000 blocks and 150 MB. Adding them took 3 s and 480 MB of memory,
and removing as many took 4 s and 250 MB. From the disk cache, a search for hot hours took 0.03 s,
against 0.25 s for a scan. At worst, with a spell for each reading, `spells` took 5 s and 850 MB.

### The store's files
- `N.block` is one version of one block, and never changes.
- `catalog` names each block's current file and its checksum. Replacing it is what commits a write.
  Older stores still open, but a build from before `remove` can't read a catalog that this one saved.
- `summaries` has the blocks' bounds. A block whose summary is missing, damaged or out of date is
  scanned until a rebuild.
- `gate` is an empty folder, which a waiting write locks to hold back new searches. NOTES.md says
  when one can still go first.
- `set-aside` gets the block files that the catalog can't account for, such as a killed write's
  leftovers. A write or a rebuild moves them there unchanged, and warns. If it can't, a write saves
  nothing and exits with 3, and a rebuild warns and goes on. A second `N.block` is named `N-2.block`.
  Nothing there is ever replaced, removed or searched, and you may delete it.

## Backups and recovery
A damaged block or catalog is noticed, but can't be repaired, so back up the whole folder.

**To restore a backup,** swap it in, as with `mv db db.old; mv backup db`. A command that's running or
waiting stays in the folder that it opened, so what it saves is then in db.old. Copying files into a
store that's in use isn't safe, and can lose readings.

**A fresh copy,** as from `cp -r backup db`, is only in memory for a while. A write syncs the catalog,
the folder's name and every block that it has a line for, even one that changes nothing. To make the
rest safe, run `sync`, or `readings db rebuild`, which syncs every block that opens. Use `sync` if you
copied a folder above the store too, or reach the store as `.` or by a link, since no command syncs
those names. If the disk fails to sync a copy, make it again: a second sync can succeed without
writing what the first lost.

**If a block is damaged,** a search that has to open it prints nothing and names its file. A search
that can skip it still succeeds. If you have no backup of that file:
1. Run `readings db give-up roof 2024-07`. The file goes to db/set-aside, and the month is as if it
   had never been written. If that's interrupted, the block is given up or is still damaged.
2. Add the month's readings again, if you have them.

**If a block's file is there but can't be opened or read,** it may still be sound. So `give-up` changes
nothing, gives the file and the error, and exits with 3. To give the block up anyway, move the file
out of the store and run `give-up` again.

**If the catalog is damaged** and you have no backup, `salvage` each block's file, look it over, and
add it to a new store.

**If a removal is interrupted just after it's saved,** its blocks' old files can be left behind. The
next write or rebuild moves them to db/set-aside, and warns. The readings stay removed, unless you
`salvage` those files and add them again.

**If you've put back an older `catalog`,** searches go by it. They leave out what was saved since, with
no warning, and report a block that has changed since as missing. To get those readings back:
1. Run `readings db rebuild`, which moves the newer files into db/set-aside.
2. Look each over with `readings db salvage db/set-aside/00000003.block`. No checksum vouches for
   them, and a file may be from a killed write, which was never saved.
3. `give-up` any block that the rebuild reported missing, since a write to it would fail.
4. Pipe the files that you want from `salvage` into `readings db add`.

**If you write under an older `catalog` and then return to the newer one,** that write's files can
have numbers that the newer one has replaced. The next write or rebuild deletes such a file if it
isn't a whole block, or if the store has a later, sound version with all of its times, and otherwise
sets it aside. So a file that differs only in its values is lost: `salvage` it first if you want it.
