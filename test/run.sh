#!/bin/sh
# Runs each command of the built program, $PROGRAM, on real files. It starts in an empty folder.
set -eu

cat > in.csv <<END
sensor,time,value
roof,2024-01-05T03:00:00Z,-7.25
roof,2024-07-01T14:00:00Z,83.5
roof,2024-07-01T23:00:00Z,19
END

"$PROGRAM" db create
"$PROGRAM" db add in.csv
"$PROGRAM" db search | diff in.csv -

# A search can be piped into a correction of the same store.
"$PROGRAM" db search --min 60 | sed 's/83.5/38.5/' | "$PROGRAM" db correct
[ "$("$PROGRAM" db search --min 30 | tail -n +2)" = roof,2024-07-01T14:00:00Z,38.5 ]

# The correction left the block's bounds wide, and a rebuild narrows them.
"$PROGRAM" db blocks | grep -q '^roof,2024-07,.*,19,83.5$'
"$PROGRAM" db rebuild
"$PROGRAM" db blocks | grep -q '^roof,2024-07,.*,19,38.5$'
"$PROGRAM" db search --min 60 --stats 2>&1 | grep -qx 'read 0 of 2 blocks'

# Damage that makes the summaries' file far longer than memory stops no command. The file is sparse.
truncate -s 1T db/summaries
[ "$("$PROGRAM" db search --min 30 | tail -n +2)" = roof,2024-07-01T14:00:00Z,38.5 ]
[ "$(echo roof,2024-08-01T14:00:00Z,31 | "$PROGRAM" db add)" = "saved 1 reading" ]
truncate -s 1T db/summaries
[ "$("$PROGRAM" db rebuild)" = "rebuilt 3 summaries" ]

# A block or a catalog that's longer than memory is damaged like any other.
truncate -s 1T db/00000003.block
rm db/summaries
"$PROGRAM" db rebuild > out 2> errors || echo "exit $?" >> out
printf 'rebuilt 2 summaries\nexit 3\n' | diff - out
grep -q 00000003.block errors
truncate -s 1T db/catalog
"$PROGRAM" db search > out 2>&1 || echo "exit $?" >> out
printf 'readings: db/catalog is damaged\nexit 3\n' | diff - out
