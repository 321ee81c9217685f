#!/bin/sh
# Quotes 1,000 nights on which 100 guests each move to the next of 100 rooms, and checks the totals.
# That's 1,000 listings in each room, and 1,000 for each person.
set -eu

awk 'BEGIN {
  split("31 28 31 30 31 30 31 31 30 31 30 31", days_in)
  for (year = 2029; year <= 2031; year++)
    for (month = 1; month <= 12; month++)
      for (day = 1; day <= days_in[month]; day++)
        dates[count++] = sprintf("\"%d-%02d-%02d\"", year, month, day)

  printf "{\"arrival\": %s, \"departure\": %s, \"rooms\": [", dates[0], dates[1000]
  for (room = 0; room < 100; room++) {
    printf "%s{\"name\": \"Room %d\", \"nightly_rates\": [100", room ? "," : "", room
    for (night = 1; night < 1000; night++) printf ",100"
    printf "], \"included_places\": 1, \"extra_guest\": {\"adult\": 40}, \"guests\": ["
    for (night = 999; night >= 0; night--)
      printf "{\"name\": \"Guest %d\", \"age\": 40, \"arrival\": %s, \"departure\": %s}%s\n",
        (room + night) % 100, dates[night], dates[night + 1], night ? "," : "]}"
  }

  print "], \"visitor_taxes\": [{\"name\": \"City tax\", \"max_nights\": 7,"
  print "\"levy\": {\"per_person\": {\"adult\": 2}}}]}"
}' > booking.json

"$PROGRAM" booking.json > out

prepaid=$((100 * 1000 * 100))
on_arrival=$((100 * 7 * 2))
test "$(tail -n 1 out | tr -s ' ')" \
  = "Total for the stay $prepaid.00 $on_arrival.00 $((prepaid + on_arrival)).00"
test "$(grep -c 'Guest 42, aged 40' out)" = 1000
