# Notes

## Open questions
None.

## Rules that must always hold
1. A search gives me exactly the readings that reading every block would, and `spells` exactly the
   spells. A wide, missing or damaged summary costs me time, and never a reading.
2. Before `--at-least` is applied, every match is in exactly one spell. No spell runs across a break,
   and none stops short of one.
3. A search and `spells` change no file, and open the same blocks. Neither opens a block unless some
   moment of its month meets `--from`, `--until` and `--months` together.
4. A write is there whole or not at all. Once I'm told that it's saved, no kill or power cut takes
   away any reading of its input, even one that the store already had, or brings back one that it
   removed.
5. Adding never changes a reading that I already have. Correcting and removing touch just the
   readings that I name, and only `remove` and `give-up` take any out.
6. A write only widens a block's bounds. They narrow only after the block is safely on disk and all
   of it has been read back and checked.
7. Every block has at least one reading, and all of them are in its month. That's how a block that
   isn't opened is known to break a spell, or to be outside a period. So a block leaves the store
   with its last reading.
8. No command destroys a block's file, however it ends, unless a saved write has replaced that file
   or the same command has just made it. Nothing in `set-aside` is replaced, removed or searched. The
   one limit is after a write under an older catalog, as the end of README.md says.
9. A block that's damaged, whatever its length, or that can't be opened or read, never stops the other
   summaries from being rebuilt.
10. Giving up a block never takes out a sound one, or one whose file is there but can't be read. It
    changes no other block's readings or bounds, and moves no other file.
11. No command changes a store's files without having its turn there. If the folder is moved or
    swapped, a command finishes whole in the one where it got its turn, or fails.

## Other rules
**Input**
- A reading is known by its sensor and time. Adding one again with the same value does nothing, and
  with another value is refused. Correcting one that isn't there is refused, and if one input
  corrects a reading twice, the later line wins.
- `remove` compares every line with the store as it is when its turn comes. So two lines with
  different values for one time are refused, in either order, unless that time has no reading.
- Every refused write says `nothing was saved`. `saved N readings` counts the input's readings,
  including those that changed nothing.
- A time is RFC 3339, with its offset, and is kept to the microsecond. A leap second counts as the
  second after it.
- A value is an exact decimal with up to 6 places, within about 9 trillion of zero. One that doesn't
  fit is refused and never rounded. There's no NaN, so leave a missing reading out.
- A sensor's name is any text without control characters, which include line separators and marks
  that change the direction of text. Its case matters.
- Spaces around a cell, blank lines and the line `sensor,time,value` are ignored. A no-break space is
  part of a sensor's name, and isn't trimmed.

**Options**
- `--offset` takes whatever can end a time: `Z`, `-08:00`, `-0800` or `-08`. It doesn't move a
  `--from` or `--until` that's a time, which has its own offset.
- The numbers in `--months`, `--gap` and `--at-least` are plain digits, with no sign or spaces. The
  last two have no upper limit. A `d` is 24 hours. If an option is given twice, the later one wins.
- An offset can put a reading on the day before the year 0 or after 9999. Those days are in December
  and January, and print as `-0001-12-31` and `10000-01-01`.

**Taking turns**
- Searches run side by side. A write, a rebuild, a give-up or a `create` has the store to itself.
- While one of those waits, `gate` usually holds later searches back. But a search that starts while a
  write is waiting can go ahead of it, if another search is already waiting. It then sees the store
  from before that write. It can pass the other three in the same way.
- A write, a rebuild or a give-up makes `gate` if it's missing, even one that's then refused, on a
  turn that it shares with searches. `create` never does, so on a store with no `gate`, overlapping
  searches can keep it waiting.

**Files and damage**
- Only `create` makes a store, in a new or empty folder.
- The store's path may be a link, but no link inside the store is followed. A link, a folder or a
  pipe in a block's place is a file that's there and can't be opened, as is a catalog that's a link.
- A write that's on disk succeeds, with a warning, even if its summaries then can't be saved.
- A write to a block with no usable summary leaves it without one. A search warns when it scans such
  blocks.
- A write to a damaged block fails. A rebuild that can't sync the blocks that open changes no summary.
- If some files can't be moved to `set-aside`, the others still are, and the first error is given.
- If `give-up` can't move a damaged file, it gives nothing up and exits with 3. If a given-up file is
  put back, a write or a rebuild sets it aside.
- `salvage` doesn't look at the store or wait for it. A file isn't a whole block if it has bytes left
  over, times out of order or outside its month, or a name that no sensor can have.
