# Notes

## Open questions
- **What should a search do about a block that is itself damaged?** SPEC.md only speaks of damaged
  summaries. No crash can damage a block, but a bad disk can. For now, a search that has to open
  such a block fails, prints no readings and names the file to restore. A search whose range the
  block's summary rules out still succeeds, though reading every block would have met the damage.

## Rules that must always hold
1. A search gives me exactly the readings that reading every block would.
2. Once I'm told that a write is saved, no kill or power cut takes it away.
3. A write that's refused or interrupted is there whole or not at all.
4. Adding never changes a reading that I already have, and correcting changes only those that I name.
5. Adding and correcting only widen a block's bounds. They narrow only after the block is safely on
   disk and all of it has been read back and checked.
6. A missing or damaged summary costs me time and never a reading: its block is scanned until I
   rebuild.
