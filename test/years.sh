#!/bin/sh
# Searches years of hourly readings for hot hours and spells, and compares the answers with awk's.
# SENSORS and YEARS set the size. Each sensor has a reading for every hour, from 1960 on.
set -eu
sensors=${SENSORS:-5}
years=${YEARS:-20}

awk -v sensors="$sensors" -v years="$years" 'BEGIN {
  print "sensor,time,value"
  for (s = 0; s < sensors; s++) for (y = 0; y < years; y++) for (m = 1; m <= 12; m++) {
    heat_wave = (m == 7 && (y + s) % 5 == 0) ? 8 : 0
    year = 1960 + y
    is_leap = year % 4 == 0 && (year % 100 != 0 || year % 400 == 0)
    days = m == 2 ? 28 + is_leap : (m == 4 || m == 6 || m == 9 || m == 11) ? 30 : 31
    for (d = 1; d <= days; d++) for (h = 0; h < 24; h++) {
      value = 12 - 12 * cos((m - 1) * 0.5236) - 5 * cos((h - 3) * 0.2618) + 3 * rand() + heat_wave
      printf "s%03d,%d-%02d-%02dT%02d:00:00Z,%g\n", s, year, m, d, h, int(value * 10 + 1000) / 10 - 100
    }
  }
}' > all.csv
awk -F, 'NR == 1 || $3 >= 36' all.csv > hot.csv

# Prints the runs of at least $1 consecutive steps, from lines of sensor,label,value,step.
runs() {
  echo sensor,start,end,length,low,high
  awk -F, -v OFS=, -v at_least="$1" '
    function finish() { if (size >= at_least) print sensor, start, end, size, low, high }
    $1 != sensor || $4 > step + 1 { finish(); sensor = $1; start = $2; first = $4; low = high = $3 }
    { end = $2; step = $4; size = step - first + 1; if ($3 < low) low = $3; if ($3 > high) high = $3 }
    END { finish() }'
}

# No hour is missing, so lines count hours. At -08:00, a reading has the date of the eighth before it.
awk -F, 'NR > 1 && $3 >= 15 { print $0 "," NR }' all.csv | runs 1 > spells.csv
awk -F, -v OFS=, 'NR > 1 {
  date = dates[NR % 8]
  dates[NR % 8] = substr($2, 1, 10)
  if ($3 >= 30 && date ~ /-0[67]-/) print $1, date, $3, int((NR - 10) / 24)
}' all.csv | runs 3 > waves.csv
[ "$(wc -l < waves.csv)" -gt 1 ]

check_spells() {
  ls -ilR db > files
  "$PROGRAM" db spells --min 15 | cmp - spells.csv
  "$PROGRAM" db spells --min 30 --days --at-least 3 --months 6,7 --offset -08:00 | cmp - waves.csv
  ls -ilR db | cmp - files
}

"$PROGRAM" db create
"$PROGRAM" db add all.csv
"$PROGRAM" db search | cmp - all.csv
"$PROGRAM" db search --min 36 --scan | cmp - hot.csv

# Only the months that have a hot hour are read, before a rebuild and after one.
hot_months=$(tail -n +2 hot.csv | cut -c1-12 | uniq | wc -l)
for _ in before after; do
  "$PROGRAM" db search --min 36 --stats 2> stats | cmp - hot.csv
  tr -d , < stats | grep -x "read $((hot_months)) of $((sensors * years * 12)) blocks"
  check_spells
  rm db/summaries
  check_spells
  "$PROGRAM" db search --min 36 | cmp - hot.csv
  "$PROGRAM" db rebuild
done

# A logger's 999.9s, among real readings and in months of their own, leave no trace once removed.
awk -F, -v OFS=, 'NR > 1 && NR % 500 == 0 {
  sub(/:00Z/, ":30Z", $2)
  print $1, $2, 999.9
  print $1, "0" substr($2, 2, 7) "01T00:00:" substr($2, 9, 2) "Z", 999.9
}' all.csv > unreal.csv
"$PROGRAM" db add unreal.csv
"$PROGRAM" db search --min 999 | "$PROGRAM" db remove > out
tr -d , < out | grep -x "removed $(($(wc -l < unreal.csv))) readings"
"$PROGRAM" db search | cmp - all.csv
check_spells
"$PROGRAM" db rebuild
"$PROGRAM" db search --min 36 --stats 2>&1 > /dev/null | cmp - stats

# One correction of every reading, and then one removal.
awk -F, -v OFS=, 'NR > 1 { $3 = 1 } 1' all.csv > flat.csv
"$PROGRAM" db correct flat.csv
"$PROGRAM" db search --min 1 --max 1 | cmp - flat.csv
"$PROGRAM" db remove flat.csv
[ "$("$PROGRAM" db blocks)" = sensor,month,file,low,high ]
[ "$(echo db/*)" = "db/catalog db/gate db/summaries" ]
