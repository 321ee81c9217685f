#!/bin/sh
# Quotes 100 nights for a room of 1,000 guests that has dearest_first, and checks the total. One of
# its adults leaves each day, so the places are filled afresh each night.
set -eu

awk 'BEGIN {
  split("31 28 31 30", days_in)
  for (month = 1; month <= 4; month++)
    for (day = 1; day <= days_in[month]; day++)
      dates[count++] = sprintf("\"2029-%02d-%02d\"", month, day)

  printf "{\"arrival\": %s, \"departure\": %s, \"rooms\": [{", dates[0], dates[100]
  printf "\"name\": \"Hall\", \"included_places\": 100, \"dearest_first\": true, "
  printf "\"extra_guest\": {\"adult\": 30, \"children\": "
  printf "[{\"under\": 12, \"price\": 10}, {\"under\": 3, \"price\": 35}]}, \"nightly_rates\": [100"
  for (night = 1; night < 100; night++) printf ",100"
  printf "], \"guests\": ["
  for (child = 0; child < 900; child++)
    printf "{\"name\": \"Child %d\", \"age\": %d},\n", child, child % 2 ? 1 : 9
  for (adult = 1; adult <= 100; adult++)
    printf "{\"name\": \"Adult %d\", \"age\": 40, \"departure\": %s}%s\n",
      adult, dates[adult], adult < 100 ? "," : "]}]}"
}' > booking.json

"$PROGRAM" booking.json > out

# The adults are included, and each place that one of them leaves goes to a baby.
total=$((100 * (100 + 450 * 10 + 450 * 35) - 35 * 99 * 100 / 2))
test "$(tail -n 1 out | tr -s ' ')" = "Total for the stay $total.00 0.00 $total.00"
test "$(grep -c 'aged 40 *included' out)" = $((100 * 101 / 2))
