#!/bin/sh
# Restores a backup of the whole folder while the built program, $PROGRAM, writes to the store.
set -eu

"$PROGRAM" db create
echo roof,2024-07-01T13:00:00Z,36 | "$PROGRAM" db add
cp -r db backup
cp -r db expected
echo roof,2024-07-01T14:00:00Z,37 | "$PROGRAM" db add

# The folders are swapped once the last block's file is made, and so as the blocks are synced.
seq -f 's%g,2024-07-01T13:00:00Z,20' 15000 | "$PROGRAM" db add > out &
while [ ! -e db/00015002.block ] && kill -0 $!; do :; done
mv db db.old
mv backup db
wait $!

diff -r expected db
[ "$(cat out)" = "saved 15,000 readings" ]
[ "$("$PROGRAM" db.old search --max 20 | grep -c ',20$')" = 15000 ]
