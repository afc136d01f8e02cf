# readings

A crash-safe file store for climate readings. It keeps them in blocks, one for each sensor and
calendar month, with a summary of each block's lowest and highest value. A search opens only the
blocks that could match.

## Using it
Build it with `stet build`, and put tmp/main on your PATH as `readings`.

```console
$ readings db create
$ readings db add <<END
sensor,time,value
roof,2024-01-05T03:00:00Z,-7.25
roof,2024-07-01T14:00:00Z,83.5
roof,2024-07-01T23:00:00Z,19
END
saved 3 readings
$ echo roof,2024-07-01T14:00:00Z,38.5 | readings db correct
saved 1 reading
$ readings db search --min 35 --stats
sensor,time,value
roof,2024-07-01T14:00:00Z,38.5
read 1 of 2 blocks
$ readings db rebuild
rebuilt 2 summaries
$ readings db blocks
sensor,month,file,low,high
roof,2024-01,00000001.block,-7.25,-7.25
roof,2024-07,00000003.block,19,38.5
```

| Command | What it does |
|-|-|
| `create` | Makes an empty store |
| `add [FILE]` | Adds `sensor,time,value` lines, in any order, from a file or standard input |
| `correct [FILE]` | Replaces the values of readings that are there, from the same kind of lines |
| `search` | Prints the readings from `--min` to `--max`, both included and both optional, by sensor and then time. `--sensor NAME` keeps to one sensor, `--scan` ignores the summaries, and `--stats` says how many blocks were read |
| `rebuild` | Rechecks every block, and gives it an exact summary |
| `blocks` | Lists each block's file and bounds, which are blank if it has no usable summary |

An `add` or a `correct` saves all of its input or none, and `saved` means that it's on disk. If one
is interrupted, run it again. The exit code is 1 if the input was refused, 2 for a mistake on the
command line, and 3 if the disk failed or the store is damaged.

With 10 million hourly readings in 15,000 blocks (150 MB, in the disk cache), adding them all took
3 s and 480 MB of memory. A search for hot hours read 250 blocks in 0.03 s, against 0.25 s for a
scan. A write holds its input and the blocks that it changes in memory, and a search its results.

## The files
- `N.block` is one version of one block, and never changes. A write makes new files and syncs them.
- `catalog` names each block's current file and its CRC-64. Replacing it is what commits a write.
- `summaries` is saved last. Each record has its own CRC-64, and names the version of the block that
  it describes. A block whose record is missing, damaged or out of date is scanned until a rebuild.

A damaged block or catalog is noticed, but can't be repaired. Back up and restore the whole folder.

## What's proved
- If a block's summary is true or missing, a search gives exactly what reading that block would, and
  it goes through every block that it's given from the catalog.
- The bounds that a write saves cover all the readings of the blocks that it changed, and are never
  narrower than those that it read.
- A rebuild syncs the blocks and the catalog before it reads any block, and changes a summary only
  to bounds that cover all that it then read from that block.
- A write replaces the catalog only after its new blocks are synced, and says `saved` only after
  that. It removes a block's file only if the catalog that it has saved doesn't name it, or the
  catalog that it found had never given out that number.
- Adding to a block loses, changes and invents no reading. A correction changes just the one reading.
- A catalog, a block and a single summary record each decode to what was encoded.

## What's only tested
- That this order of steps survives kills, power cuts and failing disks, and that commands can
  overlap. These are simulated at each file operation, and the built program is also really killed.
- That damaged and outdated summaries are noticed, and that the rest are matched to the right blocks.
  Checksums are checked on every read. They catch accidents, and not deliberate forgery.
- Reading and printing CSV, sorting readings into blocks, naming the files, and the order of results.
- The whole store against a plain table, through generated histories of writes, crashes and damage.
