# Notes

## Open questions
- With `dearest_first`, should a child whose price is above the adult price take an adult's included
  place? The request for that setting gives the places to the highest prices, but SPEC.md and rule 2 put
  adults first, and it doesn't say that they change. So adults still come first. With one place, an
  extra adult at 30 and a cot at 35, the mother is included and the baby pays 35, where going by price
  alone would charge 30. An adult here is anyone who's too old for all of the room's extra-guest
  children's prices, so that may be a 15-year-old.

## Rules that must always hold
1. From our first arrival to our last departure, each of us is counted in exactly one room each night,
   and we're counted on no other night.
2. On every night, in every room, adults fill the included places before children do, and nobody pays
   extra while a place is empty.
3. A free night removes the cheapest eligible room charge, and that's always more than 0.00. We get
   every free night that we earned.
4. An offer leaves meals and per-person taxes alone.
5. Offers come off before service and taxes are worked out, and never take off more than the room
   charge.
6. What's prepaid and what's due on arrival add up to the total, and the total is just what's listed.
7. Adding an offer to a booking never raises the total of any room or of the stay.
8. Every booking that has none of the mistakes listed below is quoted, within README.md's limits.
9. Which rooms we sleep in never changes what the stay's per-person taxes come to, and none of us pays
   one for more than its `max_nights`.
10. Turning a room's `dearest_first` on never raises a night's room charge before offers.
11. It never changes meals or per-person taxes, or the quote of any other room.
12. No quote lists a guest who's over 130.
13. No quote has a guest, room, meal plan, offer or tax whose name is blank.

## Other rules
- A booking is in one currency, with two decimal places. A price with more is refused, not rounded.
- A percentage is from 0 to 100, with up to four places. Each share is rounded for its own room and
  night, to the nearest hundredth, and a half goes up.
- The desk decides who sleeps in which room, and an empty place in one room doesn't cover a guest in
  another.
- A room or a guest may have its own arrival, departure or both. Left out, a room's date is the
  booking's, and a guest's is the room's. The night of arrival counts, and that of departure doesn't.
- A guest who moves is listed once for each spell, in any rooms and in any order, and is one person.
- Each night, a room's included places are filled afresh from those who are there. Only they pay its
  extra-guest charges, meals and per-person taxes.
- A quote lists only a room's own nights, and on each only those who are there. It gives their names
  and ages as in that night's listing, without their dates.
- A person's age on their first arrival holds throughout. `under: 12` ends on the twelfth birthday.
- Without `dearest_first`, the oldest child takes an included place that the adults leave, even if a
  younger one's extra charge is higher, as it may be for a cot.
- With `dearest_first`, that place goes to the child whose extra-guest price is highest, and of those
  with the same price, to the older. Meals and taxes play no part in that.
- Each night lists its guests oldest first, whoever is included.
- Of guests of the same age, the one whose spell is listed first in the room gets the included place.
- A night's *room charge* is its rate plus its extra-guest charges, so a free night removes both.
- Each room earns free nights from its own nights alone, and gets one offer. Offers don't combine.
- A night whose room charge is 0.00 isn't eligible for a free-night offer. It doesn't count toward a
  free night, and doesn't use one up. A percentage offer still lists it, with 0.00 off.
- Of eligible nights that cost the same, the later is free.
- Free nights are the cheapest of all the room's eligible nights, not of each run of four. An offer's
  first and last nights are both eligible, and a night outside them doesn't count toward a free one.
- A room gets the offer that gives it the lowest total, with its meals, service and taxes, prepaid and
  on arrival together. So another offer may raise one of those two parts. Of offers that give the same
  total, the one that's listed first applies. One that saves nothing isn't shown.
- Service is a share of the room charge after the offer, plus meals. So a free night still has service
  on its meals.
- A tax's `max_nights` counts each person's own nights, from their first in any room, free nights
  included. A per-person tax is charged for those who are still within it. A percentage tax is charged
  in full if anyone in the room that night is, whatever their age. Other nights list the tax as 0.00.
- No tax is charged on meals, service or another tax.
- A booking is refused if it has no nights or no rooms, a room has no guests or the wrong number of
  rates, two rooms have the same name, two children's prices are for the same age, an offer names a
  room that isn't booked or ends before it starts, or the JSON has a field that's unknown or given twice.
  Rooms' names are compared exactly.
- It's refused if a room's dates go outside the booking's or give it no nights, or a guest's go outside
  the room's or give them no nights.
- It's refused if a guest is over 130, and the refusal names the guest and the room. The `under` of a
  children's price has no such limit.
- It's refused if a night of the booking has no room, or a room has nobody in it on one of its nights.
- It's refused if two listings of a person share a night or give different ages, or a person has a
  night in no room between two of their listings. Sharing a night is "listed twice", whatever the ages.
- A refusal names the room or the guest. If a night is outside the dates, or has no room or nobody in
  it, the refusal names the earliest such night of that booking, room, listing or person.
- It's refused if two taxes have exactly the same name and the same kind of levy, whatever their
  amounts. One per-person part and one percentage may share a name.
- It's refused if an offer's `rooms` is an empty list. Leaving `rooms` out means every room.
- It's refused if a guest, room, meal plan, offer or tax has a blank name. That's one that's empty, or has
  only white space, control characters and Unicode's default ignorable code points.
- Guests are told apart by name alone. Two listings are one person if they have the same name, ignoring
  case, spaces at either end, and whether an accent was typed apart from its letter. The Turkish ı and İ
  don't match I and i, and a doubled or invisible space makes another name.
