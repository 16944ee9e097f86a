#!/bin/sh
# Prints the pocket list and the news list for a route far longer than anyone could walk: 100,000
# mailboxes, of which half move next door.
set -e

awk 'BEGIN {
  print "route Large"
  for (title = 0; title < 20; title++) print "title T" title " Title " title
  for (street = 0; street < 1000; street++) {
    print "street S" street
    for (entrance = 0; entrance < 10; entrance++) {
      print "entrance E" entrance
      for (box = 0; box < 10; box++) {
        print "mailbox M" box
        print "takes T" box " daily"
        print "takes T19 mon-fri copies 2"
        if (box % 2 == 0) print "move from 2027-01-05 to S" street " / E" entrance " / M" box + 1
      }
    }
  }
}' > book.txt

"$PROGRAM" book.txt --tonight 2027-01-06 --last 2027-01-04 --print > list.txt
grep -qx ' *200000 T19' list.txt
grep -qx '100,000 stops have changed.' list.txt
test "$(grep -c '^\[ \]' list.txt)" = 100000

"$PROGRAM" book.txt --tonight 2027-01-06 --last 2027-01-04 --print --news > list.txt
grep -qx '100,000 stops have news.' list.txt
test "$(grep -c '^\[ \]' list.txt)" = 100000

# T19 has no edition for ten years through 2026, and then comes out again.
awk '$0 == "street S0" {
    for (year = 2026; year > 2016; year--)
      for (month = 1; month <= 12; month++)
        for (day = 1; day <= days_in(year, month); day++)
          printf "no edition T19 on %d-%02d-%02d\n", year, month, day
  }
  function days_in(year, month) {
    if (month == 2) return year % 4 == 0 ? 29 : 28
    return month == 4 || month == 6 || month == 9 || month == 11 ? 30 : 31
  }
  { print }' book.txt > paused.txt

"$PROGRAM" paused.txt --tonight 2026-12-31 --last 2026-12-30 --print > list.txt
grep -qx 'No T19 tonight.' list.txt
grep -qx 'No stop has changed.' list.txt

"$PROGRAM" paused.txt --tonight 2027-01-01 --last 2026-12-31 --print > list.txt
test "$(grep -c '^ *no edition on Thu 31 Dec' list.txt)" = 100000

timeout 20 "$PROGRAM" paused.txt --tonight 2027-01-01 --last 2026-12-31 --print --news > list.txt
grep -qx ' *200000 T19' list.txt
grep -qx 'No stop has news.' list.txt

# Now every household changes its weekly order, though none gets other papers tonight.
awk '$1 == "move" { next }
  $3 == "daily" { print $0 " through 2027-01-04\ntakes " $2 " mon-sat from 2027-01-05"; next }
  { print }' book.txt > reordered.txt

"$PROGRAM" reordered.txt --tonight 2027-01-06 --last 2027-01-04 --print --news > list.txt
grep -qx '100,000 stops have news.' list.txt
test "$(grep -c '^ *now takes 1 Mon' list.txt)" = 100000

# One household's 100,000 new lines are one reason, which is worked out once.
awk 'BEGIN {
  print "route Crowded\ntitle T Title\nstreet S\nentrance E\nmailbox M"
  for (line = 0; line < 100000; line++) print "takes T daily from 2027-01-05"
}' > crowded.txt

timeout 20 "$PROGRAM" crowded.txt --tonight 2027-01-06 --last 2027-01-04 --print --news > list.txt
test "$(grep -c 'now takes' list.txt)" = 1

# They carry on a habit, and none has had its first paper, so each looks for the household's last.
awk '{ sub(/daily/, "wed"); print } END { print "takes T daily through 2027-01-04" }' \
  crowded.txt > carried.txt

timeout 20 "$PROGRAM" carried.txt --tonight 2027-01-06 --last 2027-01-05 --print --news > list.txt
grep -qx 'Carry: *100000 T' list.txt
grep -qx 'No stop has news.' list.txt
