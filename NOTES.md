# Notes

## Open questions
None.

## Rules that must always hold
1. From our first arrival to our last departure, each of us is counted in exactly one room each night,
   and we're counted on no other night.
2. On every night, in every room, adults fill the included places before children do, and nobody pays
   extra while a place is empty.
3. A free night removes the cheapest eligible room charge, and that's always more than 0.00. We get
   every free night that we earned.
4. An offer comes off the room charge before service and taxes are worked out. It never takes off more
   than that charge, and it leaves meals and per-person taxes alone.
5. What's prepaid and what's due on arrival add up to the total, and the total is just what's listed.
6. Adding an offer to a booking never raises the total of any room or of the stay.
7. Every booking that has none of the mistakes under "Every cause of refusal" is quoted, within
   README.md's limits.
8. Which rooms we sleep in never changes what the stay's per-person taxes come to, and none of us pays
   one for more than its `max_nights`.
9. Turning a room's `dearest_first` on never raises a night's room charge before offers, and never
   changes meals, per-person taxes or the quote of any other room.
10. No quote lists a guest who's over 130, or a guest, room, meal plan, offer or tax whose name is blank.

## Other rules
- A booking is in one currency, with two decimal places. Each share that a percentage gives is rounded
  for its own room and night, to the nearest hundredth, and a half goes up.
- The desk decides who sleeps in which room, and an empty place in one room doesn't cover a guest in
  another.
- A person's listings may come in any order. The quote gives their name as it's typed in that night's
  listing, and leaves out their dates.
- An accent that's typed apart from its letter doesn't make another name, but a doubled or invisible
  space does. The Turkish ı and İ don't match I and i.
- A price with `under: 12` is for ages up to 11. A birthday during the stay changes no price.
- An offer's first and last nights are both eligible. One whose dates miss the stay isn't a mistake,
  since a desk may send all of its offers each time.
- A room earns free nights from its own eligible nights alone. The free ones are the cheapest of them
  all, not of each run of four, and of two that cost the same, the later is free.
- Of offers that give a room the same total, the one that's listed first applies. One that saves
  nothing isn't shown.
- A free night counts toward a tax's `max_nights`, and a guest of any age keeps a percentage tax going.
- A tax that has stopped is listed as 0.00, and so is a percentage offer on a night that costs nothing.
- A refusal names the room or the guest, and both for a guest who's over 130. If a night is outside the
  dates, or has no room or nobody in it, the refusal names the earliest such night of that booking, room,
  listing or person. Of several mistakes, it names the first in the order of src/checks.stet.

### Every cause of refusal
A booking is refused for any of these mistakes, and for nothing else.

The JSON, as the command reads it:
- It isn't one JSON object in UTF-8, or a string has half of a surrogate pair. JSON allows no comments and
  no comma after a last item. A byte-order mark at the start is allowed.
- A field is unknown or given twice, or is missing though README.md doesn't put it in brackets.
- A value is of the wrong kind, such as a name that isn't a string, a single room where a list belongs,
  or a `dearest_first` that isn't `true` or `false`.
- A value is `null`. That's only allowed, and means the same as leaving it out, for a room's or a guest's
  dates, `meal_plan`, `service`, the `due` of those two, `at_most`, `max_nights`, and an offer's `rooms`
  and dates.
- An `age`, `under`, `included_places`, `max_nights`, `one_in` or `at_most` has a point, an exponent or
  quotes, as in `41.0`, `4.1e1` or `"41"`, or is over 9,223,372,036,854,775,807.
- A price, a rate or a percentage is in quotes, and isn't a plain decimal such as `"1000.50"`. So it can't
  have a comma, a space, a plus sign, an exponent or an extra 0 in front.
- A date isn't a real day that's written like `"2027-07-01"`, with four digits for the year and no time.
- A `due` isn't exactly `"prepaid"` or `"on_arrival"`.
- A `deal` or a `levy` doesn't have exactly one of its two kinds.

Numbers:
- A price, a rate, an `age`, `under`, `included_places` or `max_nights` is negative.
- `one_in` or `at_most` is less than 1.
- A price or a rate needs more than two decimal places, or a percentage more than four. Neither is rounded.
- A percentage isn't from 0 to 100.
- Two children's prices in one list have the same `under`.
- A price, a rate, a total or a sum on the way to one is over 92,233,720,368,547,758.07. No booking within
  README.md's limits is that large.

Names:
- A guest, room, meal plan, offer or tax has a blank name. That's one that's empty, or has only white
  space, control characters and Unicode's default ignorable code points.
- Two rooms have exactly the same name.
- Two taxes have exactly the same name and the same kind of levy, whatever their amounts. One per-person
  part and one percentage may share a name.

Rooms:
- The booking has no nights or no rooms, or one of its nights has no room.
- A room's dates go outside the booking's, or give it no nights.
- A room doesn't have one rate for each of its nights.
- A room has no guests, or has nobody in it on one of its nights.

Guests:
- A guest is over 130. The `under` of a children's price may be higher.
- A guest's dates go outside the room's, or give them no nights.
- Two listings of a person share a night or give different ages. Sharing a night is "listed twice" even
  if the ages differ.
- A person has a night in no room between two of their listings.

Offers:
- An offer's `last_night` is before its `first_night`.
- Its `rooms` is an empty list. Leaving `rooms` out means every room.
- Its `rooms` has a name that isn't exactly that of a booked room.
- Its `rooms` names a room twice, since the second was probably meant for another room.
