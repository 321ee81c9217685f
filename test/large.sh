#!/bin/sh
# Quotes a year's stay for 200 rooms of four guests, and checks the totals.
set -eu

rates=$(seq -s , 101 465)
prices='{"adult": 40, "children": [{"under": 3, "price": 0}, {"under": 12, "price": 20}]}'

print_room() {
  cat <<END
{"name": "Room $1", "nightly_rates": [$rates], "included_places": 2, "extra_guest": $prices,
 "guests": [{"name": "Infant $1", "age": 2}, {"name": "Child $1", "age": 9},
            {"name": "Mother $1", "age": 41}, {"name": "Father $1", "age": 39}]}
END
}

{
  echo '{"arrival": "2027-01-01", "departure": "2028-01-01", "rooms": ['
  for room in $(seq 199); do print_room "$room"; echo ,; done
  print_room 200
  echo '], "offers": [{"name": "Fourth night free", "deal": {"free_night": {"one_in": 4}}}],'
  echo '"visitor_taxes": [{"name": "City tax", "levy": {"per_person": {"adult": 2}}}]}'
} > booking.json

"$PROGRAM" booking.json > out

# The 91 cheapest nights are free, so each room pays 192 to 465, and 20 a night for the child.
prepaid=$((200 * 274 * (192 + 465 + 2 * 20) / 2))
on_arrival=$((200 * 365 * 4 * 2))
test "$(tail -n 1 out | tr -s ' ')" \
  = "Total for the stay $prepaid.00 $on_arrival.00 $((prepaid + on_arrival)).00"
test "$(grep -c 'Fourth night free' out)" = $((200 * 91))
