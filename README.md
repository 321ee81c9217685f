# Hotel Stay Quote

A Stet library that prices a family's hotel stay night by night, with extra-guest charges, children's
rates, meals, offers, service and visitor taxes. Its quote lists each room and night, and separates
what's prepaid from what's due on arrival. A small command drives it.

## The command

    stet build
    tmp/main examples/family.json           # prints examples/family.txt
    tmp/main --json < examples/family.json  # the same quote, as JSON

The quote begins:

    Garden                    Prepaid  On arrival    Total
      Thu 1 Jul 2027
        Room rate              120.00
        Ann, aged 41         included
        Ben, aged 39         included
        Leo, aged 9             20.00
        Mia, aged 2              0.00
        Fourth night free     -140.00
        Breakfast               35.00
        Service                  3.50
        City tax                             5.00
        Total for the night     38.50        5.00    43.50

It exits with 1 for a mistake in the booking, 2 for a wrong option or a file that can't be read, 3 if
the output was lost, and 102 if it runs out of memory. NOTES.md lists
[every cause of refusal](NOTES.md#every-cause-of-refusal).

## The library

In your own project, run `stet add DIR hotel/stay_quote`, where DIR is this folder, and then write
`import hotel/stay_quote`. [stay_quote.stet](stay_quote.stet) lists what that gives you.

Build a `Booking`, and pass it to `Quote.of`. That returns a `Quote`, or fails with a `Problem`. It
touches no files and reads no clock. `stay_quote.format_table` lays a quote out as above.
[examples/weekend.stet](examples/weekend.stet) is a whole program to start from, once you add `hotel/`
to its import.

To read a booking from JSON, `import json` and call `json.decode_strict<Booking>(text)`, as the command
does. It fails with a `json.Error` if a field is misspelled. Don't use `json.decode`, which skips a field
that it doesn't know, so that a misspelled `offers` silently costs the guests their offers.

## A booking

The library's types and the JSON have the same fields. Those in brackets may be left out.
[examples/family.json](examples/family.json) uses most of them. In
[examples/changing_rooms.json](examples/changing_rooms.json), a grandmother takes a second room for two
nights, and a child moves in with her.

| Part | Fields |
|-|-|
| Booking | `arrival`, `departure`, `rooms`, [`offers`], [`service`], [`visitor_taxes`] |
| Room | `name`, `nightly_rates` (one for each of its nights), `included_places`, `extra_guest` (prices), `guests`, [`meal_plan`], [`due`, prepaid by default], [`arrival`], [`departure`], [`dearest_first`, false by default] |
| Guest | `name`, `age` on their first arrival (0 to 130), [`arrival`], [`departure`] |
| Prices | `adult`, [`children`, as in `[{"under": 12, "price": 20}]`]. They're for each guest and night, and the youngest band that fits applies |
| Meal plan | `name`, `prices`, [`due`, with the room by default] |
| Offer | `name`, `deal`, [`rooms`, by name], [`first_night`], [`last_night`] |
| Deal | `{"free_night": {"one_in": 4}}`, with [`at_most`] beside `one_in`, or `{"percent_off": 10}` |
| Service | `percent`, [`due`, with each room by default] |
| Tax | `name`, `levy`, [`max_nights`], [`due`, on arrival by default] |
| Levy | `{"per_person": PRICES}` or `{"percent_of_room": 5}` |

Left out, a room's date is the booking's, and a guest's is the room's. The night of arrival counts, and
the night of departure doesn't. Every night of the booking needs a room, and every night of a room needs
a guest.

List a guest who moves once for each spell, with the same name and age. Each spell has to begin on the
day that the one before ends. So label someone who really leaves and comes back as a new guest, as in
"Rosa (second visit)". A tax's `max_nights` starts again for them.

Guests are told apart by name alone, ignoring case and spaces at either end. Listings with the same name
are one person, so label namesakes differently, as in "John Smith" and "John Smith Jr". One person who's
listed under two spellings counts as two, and may be charged twice.

The name of a guest, room, meal plan, offer or tax can't be *blank*. It's blank if it's empty, or if each
of its characters is white space, a control character, or one that Unicode makes invisible (a default
ignorable code point), such as a direction mark or a soft hyphen. That rule is the limit of the check.
Any other name is accepted and kept as typed, even one that looks empty, such as the Braille pattern
U+2800. "Ann" followed by a direction mark is accepted too, and isn't the same guest as "Ann".

`due` is `"prepaid"` or `"on_arrival"`. Each room is priced in this order:

1. Each night, those who are there fill the included places, oldest first unless the room has
   `dearest_first`, and the others pay by age. The rate and those charges make up the night's *room
   charge*.
2. It gets the one offer that gives it the lowest total, once steps 3 and 4 are counted. With
   `one_in: 4`, every four eligible nights earn a free one, and the cheapest eligible nights are the
   free ones. A night whose room charge is 0.00 isn't eligible for that.
3. Meals are added for everyone who's there. Service is a share of the remaining room charge and the
   meals.
4. Taxes are added, for each guest or as a share of the remaining room charge. `max_nights` counts each
   person's own nights, in any room. A share is charged while anyone in the room is within it.

With `"dearest_first": true`, a room's included places go to the guests whose extra-guest price is
highest. So a baby whose cot is 25 is included ahead of a nine-year-old who pays 10. Of guests with the
same price, the older gets the place, and of those of the same age, the one who's listed first. But adults
still come before children, even if a child's price is higher than theirs. An adult is anyone who's too
old for all of the children's prices in the room's `extra_guest`. Each night still lists its guests
oldest first, so someone who pays may be listed above someone who's included.

[NOTES.md](NOTES.md) has the smaller rules.

## What's proved, and what's tested

It's proved which bookings `Quote.of` accepts:

- It refuses a booking that has no nights or no rooms, a room with no guests or the wrong number of
  rates, an offer whose list of rooms is empty or has one that isn't booked, or a guest, room, meal plan,
  offer or tax whose name is blank.
- It refuses a guest who's over 130.
- It refuses two rooms with exactly the same name, and two taxes with exactly the same name and kind of
  levy. "City tax" and "City Tax" are two taxes, and both are charged.
- It refuses a room with no nights or one outside the booking's, a guest with no nights or one outside
  the room's, a night of the booking with no room, and a night of a room with nobody in it. It refuses
  listings of a person that share a night, give different ages or leave a night in no room between them.
- It quotes every other booking of up to 1,000 rooms, 1,000 nights, 1,000 guests in a room and 10 taxes,
  with prices of up to 1,000,000. Each listing counts as a guest. A larger one is quoted too, unless its
  amounts could pass 92,233,720,368,547,758.07 (src/ceiling.stet says how that's reckoned). Then it's
  either quoted correctly or refused.
- It always ends, and never panics.

These are proved of every quote that it returns (src/promises.stet):

- It has every room, with just its own nights. Each of those lists just the guests who are there.
- It lists no guest who's over 130, and no guest, room, meal plan, offer or tax whose name is blank.
- From their first arrival to their last departure, each person is listed exactly once each night, in
  the room that they're booked into. They're listed on no other night.
- On each night, no child has an included place while an adult in the room goes without, and nobody pays
  extra while a place is empty. Those without a place pay the price for their age. An adult is anyone
  who's too old for all of the children's prices in the room's `extra_guest`.
- Without `dearest_first`, the places go to the oldest. With it, they go to adults, then to the children
  whose price is highest, and at the same price to the older. Either way, of guests of the same age, the
  one who's listed first gets the place.
- Turning a room's `dearest_first` on never raises a night's room charge before offers. It never changes
  the meals or the per-person taxes, or anything in the quote of another room. The total can still rise,
  if a night that bears less tax becomes the free one.
- Meals are charged for those who are there, and a per-person tax for those of them who are within its
  `max_nights`. Over the stay, that tax comes to each person's price for each of their nights, up to
  `max_nights`, whichever rooms they sleep in.
- A free-night offer gives every free night that was earned. Each removes the whole room charge of one of
  the cheapest eligible nights, and of two that cost the same, the later. A night whose room charge is
  0.00 neither earns a free night nor uses one up.
- A percentage offer takes its share off each eligible night. No offer takes off more than a night's
  room charge.
- Each room gets the offer that gives it the lowest total, and of two that tie, the one that's listed
  first. The offer that's named is the one that was applied, and it saves something.
- The same booking with more offers is never quoted a higher total, for any room or for the stay.
- Changing the offers never changes the meals or the per-person taxes.
- Service is its share of the room charge after the offer, plus meals. So a free night still has service
  on its meals.
- A percentage tax is its share of the room charge after the offer. It's 0.00 on a night when nobody in
  the room is within its `max_nights`.
- Each charge counts once, as prepaid or as due on arrival, as the booking says. Those two add up to
  the total, for each night, each room and the stay.

The proofs start at a `Booking` and stop at the `Quote`, and they trust Stet's libraries. They know a
person only by name, so someone who's listed under two spellings counts as two people.

They also assume that there's enough memory, and a booking at all of the limits together won't fit. For
1,000 rooms of four guests over 1,000 nights, the command needs 2 to 4 GB, or up to 6 GB with ten taxes.

Rules about a single value are checked at run time: no price, age or count is negative, a percentage is
from 0 to 100, `one_in` and `at_most` are at least 1, no two children's prices are for the same age, and
an offer doesn't end before it starts. The command refuses JSON that breaks one. Stet code that builds
such a value panics, before it gets to `Quote.of`.

These are only tested:

- Which `Problem` a refusal names, and which room, guest and night.
- Which spellings are the same name.
- That Stet's lists of white space and of default ignorable code points are Unicode's. Every character
  is tried.
- That an offer whose total is too large to add up doesn't stop a better offer from being quoted.
- The printed table. For generated bookings it's read back, to see that every guest and charge has its
  line, and that each column adds up to the totals printed under it.
- Reading and writing JSON, and the command's exit codes. Each field is tried with values of every kind,
  against NOTES.md's list of refusals. The exit code for running out of memory was only checked by hand.
- The order of the guests in a night's list, which is oldest first.
- That another project can add the library, build a booking and read its quote.

The tests also compare every part of a quote, and the refusals of mistyped dates, with separate, plain
models. Their generated bookings have up to 35 nights, on any date, with rooms and guests that come and
go (src/plans.tests). They run a year's stay for 200 rooms, 100 guests who move on each of 1,000 nights,
and a room of 1,000 guests with `dearest_first`.
