# Notes

## Open questions
None.

## Rules that must always hold
1. A search gives me exactly the readings that reading every block would, for any period or season,
   and `spells` exactly the spells, even when summaries are wide, missing or damaged.
2. Once I'm told that a write is saved, no kill or power cut takes away any reading of that input,
   even one that the store already had. Once `removed` is printed, none brings those readings back.
3. A write (an `add`, a `correct` or a `remove`) that's refused or interrupted is there whole or not
   at all.
4. Adding never changes a reading that I already have, and correcting changes only those that I name.
   Removing takes out just the readings that I name, by sensor, time and value, and changes no other.
5. A write only widens a block's bounds. They narrow only after the block is safely on disk and all
   of it has been read back and checked.
6. A missing or damaged summary costs me time and never a reading: its block is scanned until I
   rebuild.
7. No command destroys a block's file, unless a saved write has replaced it or that same command has
   just made it, however the command ends. Nothing in `set-aside` is replaced, removed or searched.
   There's one limit. If I put back an older catalog, write, and then return to the newer one, that
   write's file can have a number that the newer one has replaced. It's then deleted if it isn't a
   whole block, or if a later, sound version has all of its times, even with other values.
8. A block that's damaged, whatever its length, or that can't be opened or read, never stops the other
   summaries from being rebuilt.
9. Giving up a block never takes out a sound one, or one whose file is there but can't be read. It
   changes no other block's readings or bounds.
10. Before `--at-least` is applied, every match is in exactly one spell. No spell runs across a
    break, and none stops short of one.
11. `spells` changes no file, and opens only the blocks that the same search would. Neither opens a
    block unless some moment of its month meets `--from`, `--until` and `--months` together.
12. Every block has at least one reading, and all of them are in its month. That's how a block that
    isn't opened is known to break a spell, or to be outside a period. So a block leaves the store
    with its last reading.
13. No command changes a store's files without having its turn there. If the folder is moved or
    swapped, a command finishes whole in the one where it got its turn, or fails.

## Other rules
- A reading is known by its sensor and time. Adding one again with the same value does nothing, and
  with another value is refused. Correcting one that isn't there is refused. Only `remove` and
  `give-up` take readings out.
- `remove` compares every line with the store as it is when its turn comes. So two lines with
  different values for one time are refused, in either order, unless that time has no reading.
- A refused `remove` says `nothing was saved`, as `add` does.
- If one input corrects a reading twice, the later line wins.
- `saved N readings` counts the input's readings, including those that changed nothing.
- A time is RFC 3339, with its offset. It's kept to the microsecond and printed in UTC, and a block's
  month goes by UTC too. A leap second counts as the second after it.
- A value is an exact decimal with up to 6 places, within about 9 trillion of zero. One that doesn't
  fit is refused and never rounded. There's no NaN, so leave a missing reading out.
- A sensor's name is any text without control characters, which include line separators and marks
  that change the direction of text. Its case matters. A no-break space is part of the name, and
  isn't trimmed.
- Spaces around a cell, blank lines and the line `sensor,time,value` are ignored in the input.
- Only `create` makes a store, in a new or empty folder. On a store that exists, it changes no file
  and makes no `gate`, but still waits its turn. So on a store with no `gate`, overlapping searches
  can keep it waiting.
- A write that's on disk succeeds, with a warning, even if its summaries then can't be saved.
- A write to a block with no usable summary leaves it without one. A search warns when it scans such
  blocks.
- A rebuild goes on past a block that's damaged or can't be opened or read, keeps that block's
  summary, names it and exits with 3. If it can't sync the blocks that open, it changes no summary.
  A write to a damaged block fails.
- Searches run side by side. A write, a rebuild or a give-up waits its turn, and has the store to
  itself. Later searches wait for it, with one exception. A search that starts while a write is
  waiting can go ahead of it, if another search is already waiting. It then sees the store from
  before that write.
- A command waits for its turn in the folder that was at the store's path when it began to wait.
- The store's path may be a link, but no link inside the store is followed. A block or a catalog
  that's a link is a file that can't be opened.
- If some files can't be moved to `set-aside`, the others still are, and the first error is given.
- `salvage` doesn't look at the store or wait for it. A file isn't a whole block if it has bytes left
  over, times out of order or outside its month, or a name that no sensor can have.
- If `give-up` can't move a damaged file, it gives nothing up and exits with 3. A broken link, a folder
  or a pipe in a block's place is a file that's there and can't be read.
- `give-up` moves no other file. If a given-up file is put back, a write or a rebuild sets it aside.
- `--offset` takes whatever can end a time: `Z`, `-08:00`, `-0800` or `-08`. It doesn't move a
  `--from` or `--until` that's a time, which has its own offset and is kept to the microsecond.
- The numbers in `--months`, `--gap` and `--at-least` are plain digits, with no sign or spaces. The
  last two have no upper limit. A `d` is 24 hours. If an option is given twice, the later one wins.
- An offset can put a reading on the day before the year 0 or after 9999. Those days are in December
  and January, and print as `-0001-12-31` and `10000-01-01`.
