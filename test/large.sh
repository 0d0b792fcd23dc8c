#!/bin/sh
# Runs the built program on a large builder's records, and on one lot with a very long history.
set -eu

# Writes records for $1 lots. Each is built, and then has its pipes fail and be mended $2 times.
make_records() {
  printf 'work,visits,after,covers\npipes,1,,\nwall,1,,pipes\npaint,1,,wall\n' > plan.csv
  echo 'lot,work,found,caused_by' > damage.csv
  printf 'crew,hourly,minimum\ncrew,25,0\n' > rates.csv
  awk -v lots="$1" -v failures="$2" 'BEGIN {
    print "lot,work,crew,arrived,left,workers,worked" > "checkins.csv"
    print "lot,work,finished" > "completions.csv"
    print "lot,work,inspected,result" > "inspections.csv"
    split("pipes wall paint", works, " ")
    for (round = 0; round <= failures; round++) {
      month = sprintf("%d-%02d", 2000 + int(round / 12), 1 + round % 12)
      for (lot = 1; lot <= lots; lot++) {
        if (round > 0) print lot ",pipes," month "-10 09:00,fail" > "inspections.csv"
        print lot ",pipes," month "-11 12:00,pass" > "inspections.csv"
        for (w = 1; w <= 3; w++) {
          day = month "-1" w
          print lot "," works[w] ",crew," day " 08:00," day " 10:00,2,yes" > "checkins.csv"
          print lot "," works[w] "," day " 10:00" > "completions.csv"
        }
      }
    }
  }'
}

# Each failure costs three visits of four crew hours, at 100.00 each.
check() {
  make_records "$1" "$2"
  "$PROGRAM" . --timeline > out
  times=$(($1 * $2))
  grep -Eq "^  pipes failed inspection +$((times * 3)) +$((times * 12))\.00 +[0-9]+ +$times\$" out \
    || { head -20 out; exit 1; }
  "$PROGRAM" . --csv > out
  [ "$(grep -c ',rework,' out)" = $((times * 3)) ]
  "$PROGRAM" . --charges > out
  grep -qx "Borne by crew: $((times * 300))\.00" out || { head -20 out; exit 1; }
  "$PROGRAM" . --charges --csv > out
  [ "$(grep -c ',rework,100\.00,crew,100\.00,' out)" = $((times * 3)) ]
}

check 5000 19

# A second crew helps with each lot's first pipes, and every failure names it.
seq 5000 | sed 's/$/,pipes,helper,2000-01-11 08:00,2000-01-11 09:00,1,yes/' >> checkins.csv
sed '1s/$/,crew_at_fault/; 2,$s/$/,HELPER/' inspections.csv > named.csv
mv named.csv inspections.csv
"$PROGRAM" . --charges > out
[ "$(grep '^Borne by' out)" = 'Borne by helper: 28500000.00' ] || { head -20 out; exit 1; }

check 1 3000

# With no sign-offs, every failure stays open, and is a suspect for each later visit.
echo 'lot,work,finished' > completions.csv
grep -v ',pass$' inspections.csv > failures.csv
mv failures.csv inspections.csv
"$PROGRAM" . > out
grep -Eq '^  pipes failed inspection +9000 +36000\.00 +[0-9]+ +1$' out

# No repair has a check-in, so no notice mends a failure, and each "still leaking" joins the chain.
make_records 1 3000
grep -v ',pipes,' checkins.csv > covers.csv
mv covers.csv checkins.csv
grep -v ',pass$' inspections.csv > failures.csv
mv failures.csv inspections.csv
sed -n 's/ 09:00,fail$/ 9:30,/p' inspections.csv >> damage.csv
"$PROGRAM" . > out
grep -Eq '^  pipes failed inspection +6000 +24000\.00 +[0-9]+ +1$' out || { head -20 out; exit 1; }

# Some exports write 9999-12-31 for "not yet". Each of these chains spans three million days.
make_records 20000 1
sed 's/2000-02-11 12:00,pass/9999-12-31 12:00,pass/' inspections.csv > late.csv
mv late.csv inspections.csv
timeout 30 "$PROGRAM" . > out || { echo 'dates far in the future failed or took too long'; exit 1; }
grep -Eq "^  pipes failed inspection +60000 +240000\.00 +$((20000 * 2087069)) +20000\$" out
