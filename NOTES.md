# Notes

## Open questions
None.

## Rules that must always hold
1. From our first arrival to our last departure, each of us is counted in exactly one room each night,
   and we're counted on no other night.
2. On every night, in every room, adults fill the included places before children do, and nobody pays
   extra while a place is empty.
3. A free night removes the cheapest eligible room charge, and that's always more than 0.00. We get
   every free night that we earned.
4. An offer leaves meals and per-person taxes alone.
5. Offers come off before service and taxes are worked out, and never take off more than the room
   charge.
6. What's prepaid and what's due on arrival add up to the total, and the total is just what's listed.
7. Adding an offer to a booking never raises the total of any room or of the stay.
8. Every booking that has none of the mistakes under "Every cause of refusal" is quoted, within
   README.md's limits.
9. Which rooms we sleep in never changes what the stay's per-person taxes come to, and none of us pays
   one for more than its `max_nights`.
10. Turning a room's `dearest_first` on never raises a night's room charge before offers.
11. It never changes meals or per-person taxes, or the quote of any other room.
12. No quote lists a guest who's over 130.
13. No quote has a guest, room, meal plan, offer or tax whose name is blank.

## Other rules
- A booking is in one currency, with two decimal places.
- Each share that a percentage gives is rounded for its own room and night, to the nearest hundredth,
  and a half goes up.
- The desk decides who sleeps in which room, and an empty place in one room doesn't cover a guest in
  another.
- A room or a guest may have its own arrival, departure or both. Left out, a room's date is the
  booking's, and a guest's is the room's. The night of arrival counts, and that of departure doesn't.
- A guest who moves is listed once for each spell, in any rooms and in any order, and is one person.
- Each night, a room's included places are filled afresh from those who are there. Only they pay its
  extra-guest charges, meals and per-person taxes.
- A quote lists only a room's own nights, and on each only those who are there. It gives their names
  and ages as in that night's listing, without their dates.
- A person's age on their first arrival holds throughout. `under: 12` ends on the twelfth birthday.
- Without `dearest_first`, the oldest child takes an included place that the adults leave, even if a
  younger one's extra charge is higher, as it may be for a cot.
- With `dearest_first`, that place goes to the child whose extra-guest price is highest, and of those
  with the same price, to the older. Meals and taxes play no part in that. Adults stay first, even where
  a child's price is higher. An adult is anyone who's too old for all of the children's prices in the
  room's `extra_guest`.
- Each night lists its guests oldest first, whoever is included.
- Of guests of the same age, the one whose spell is listed first in the room gets the included place.
- A night's *room charge* is its rate plus its extra-guest charges, so a free night removes both.
- Each room earns free nights from its own nights alone, and gets one offer. Offers don't combine.
- An offer whose dates miss the stay doesn't apply. It isn't a mistake, since a desk may send all of its
  offers each time.
- A night whose room charge is 0.00 isn't eligible for a free-night offer. It doesn't count toward a
  free night, and doesn't use one up. A percentage offer still lists it, with 0.00 off.
- Of eligible nights that cost the same, the later is free.
- Free nights are the cheapest of all the room's eligible nights, not of each run of four. An offer's
  first and last nights are both eligible, and a night outside them doesn't count toward a free one.
- A room gets the offer that gives it the lowest total, with its meals, service and taxes, prepaid and
  on arrival together. So another offer may raise one of those two parts. Of offers that give the same
  total, the one that's listed first applies. One that saves nothing isn't shown.
- Service is a share of the room charge after the offer, plus meals. So a free night still has service
  on its meals.
- A tax's `max_nights` counts each person's own nights, from their first in any room, free nights
  included. A per-person tax is charged for those who are still within it. A percentage tax is charged
  in full if anyone in the room that night is, whatever their age. Other nights list the tax as 0.00.
- No tax is charged on meals, service or another tax.
- A refusal names the room or the guest, and both for a guest who's over 130. If a night is outside the
  dates, or has no room or nobody in it, the refusal names the earliest such night of that booking, room,
  listing or person.
- Guests are told apart by name alone. Two listings are one person if they have the same name, ignoring
  case, spaces at either end, and whether an accent was typed apart from its letter. The Turkish ı and İ
  don't match I and i, and a doubled or invisible space makes another name.

### Every cause of refusal
A booking is refused for any of these mistakes, and for nothing else.

The JSON, as the command reads it:
- It isn't one JSON object in UTF-8, or a string has half of a surrogate pair. JSON allows no comments and
  no comma after a last item. A byte-order mark at the start is allowed.
- A field is unknown or given twice, or is missing though README.md doesn't put it in brackets.
- A value is of the wrong kind, such as a name that isn't a string, a single room where a list belongs,
  or a `dearest_first` that isn't `true` or `false`.
- A value is `null`. That's only allowed, and means the same as leaving it out, for a room's or a guest's
  dates, `meal_plan`, `service`, the `due` of those two, `at_most`, `max_nights`, and an offer's `rooms`
  and dates.
- An `age`, `under`, `included_places`, `max_nights`, `one_in` or `at_most` has a point, an exponent or
  quotes, as in `41.0`, `4.1e1` or `"41"`, or is over 9,223,372,036,854,775,807.
- A price, a rate or a percentage is in quotes, and isn't a plain decimal such as `"1000.50"`. So it can't
  have a comma, a space, a plus sign, an exponent or an extra 0 in front.
- A date isn't a real day that's written like `"2027-07-01"`, with four digits for the year and no time.
- A `due` isn't exactly `"prepaid"` or `"on_arrival"`.
- A `deal` or a `levy` doesn't have exactly one of its two kinds.

Numbers:
- A price, a rate, an `age`, `under`, `included_places` or `max_nights` is negative.
- `one_in` or `at_most` is less than 1.
- A price or a rate needs more than two decimal places, or a percentage more than four. Neither is rounded.
- A percentage isn't from 0 to 100.
- Two children's prices in one list have the same `under`.
- A price, a rate, a total or a sum on the way to one is over 92,233,720,368,547,758.07. No booking within
  README.md's limits is that large.

Names:
- A guest, room, meal plan, offer or tax has a blank name. That's one that's empty, or has only white
  space, control characters and Unicode's default ignorable code points.
- Two rooms have exactly the same name.
- Two taxes have exactly the same name and the same kind of levy, whatever their amounts. One per-person
  part and one percentage may share a name.

Rooms:
- The booking has no nights or no rooms, or one of its nights has no room.
- A room's dates go outside the booking's, or give it no nights.
- A room doesn't have one rate for each of its nights.
- A room has no guests, or has nobody in it on one of its nights.

Guests:
- A guest is over 130. The `under` of a children's price may be higher.
- A guest's dates go outside the room's, or give them no nights.
- Two listings of a person share a night or give different ages. Sharing a night is "listed twice" even
  if the ages differ.
- A person has a night in no room between two of their listings.

Offers:
- An offer's `last_night` is before its `first_night`.
- Its `rooms` is an empty list. Leaving `rooms` out means every room.
- Its `rooms` has a name that isn't exactly that of a booked room.
- Its `rooms` names a room twice, since the second was probably meant for another room.
