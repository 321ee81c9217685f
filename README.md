# Hotel Stay Quote

This is a Stet library that tells a reservations desk what a family's hotel stay will cost. The desk
supplies a *booking*, with its rooms, rates, guests, meals, offers and taxes. It gets back a *quote*,
which lists each room night by night, and separates what's prepaid from what's due on arrival. A small
command does the same for a booking that's written in JSON.

## Getting a quote

Ann and her son Leo are staying for two nights, in a room whose rate includes one guest. To build the
command and price their stay, run this in the project's folder:

```sh
stet build
tmp/main <<'END'
{
  "arrival": "2027-07-01",
  "departure": "2027-07-03",
  "rooms": [{
    "name": "Garden",
    "nightly_rates": [100, 120],
    "included_places": 1,
    "extra_guest": {"adult": 30, "children": [{"under": 12, "price": 10}]},
    "guests": [{"name": "Ann", "age": 41}, {"name": "Leo", "age": 9}]
  }],
  "offers": [{"name": "Two for one", "deal": {"free_night": {"one_in": 2}}}],
  "visitor_taxes": [{"name": "City tax", "levy": {"per_person": {"adult": 2}}}]
}
END
```

The command prints this quote:

```text
Garden                    Prepaid  On arrival   Total
  Thu 1 Jul 2027
    Room rate              100.00
    Ann, aged 41         included
    Leo, aged 9             10.00
    Two for one           -110.00
    City tax                             4.00
    Total for the night      0.00        4.00    4.00
  Fri 2 Jul 2027
    Room rate              120.00
    Ann, aged 41         included
    Leo, aged 9             10.00
    City tax                             4.00
    Total for the night    130.00        4.00  134.00
Total for Garden           130.00        8.00  138.00

Total for the stay         130.00        8.00  138.00
```

Ann takes the included place, so Leo pays the children's price. The offer makes the cheaper night free,
but the tax is still due for it.

To read the booking from a file, name the file, as in `tmp/main examples/family.json`. To get the quote
as JSON, add `--json`.

The command exits with 1 for a mistake in the booking, 2 for a wrong option or a file that can't be read,
3 if the output was lost, and 102 if it runs out of memory. NOTES.md lists
[every cause of refusal](NOTES.md#every-cause-of-refusal).

## Using the library

In your own project, run `stet add DIR hotel/stay_quote`, where DIR is this folder, and then write
`import hotel/stay_quote`. [stay_quote.stet](stay_quote.stet) lists what that gives you.

Build a `Booking`, and pass it to `Quote.of`. That returns a `Quote`, or fails with a `Problem`. It
touches no files and reads no clock. `stay_quote.format_table` lays a quote out as above.
[examples/weekend.stet](examples/weekend.stet) is a whole program to start from, once you add `hotel/`
to its import.

To read a booking from JSON, `import json` and call `json.decode_strict<Booking>(text)`, as the command
does. It fails with a `json.Error` if a field is misspelled. Don't use `json.decode`, which skips a field
that it doesn't know, so that a misspelled `offers` silently costs the guests their offers.

## What goes in a booking

The library's types and the JSON have the same fields. Those in brackets may be left out.
[examples/family.json](examples/family.json) uses most of them. In
[examples/changing_rooms.json](examples/changing_rooms.json), a grandmother takes a second room for two
nights, and a child moves in with her.

| Part | Fields |
|-|-|
| Booking | `arrival`, `departure`, `rooms`, [`offers`], [`service`], [`visitor_taxes`] |
| Room | `name`, `nightly_rates` (one for each of its nights), `included_places`, `extra_guest` (prices), `guests`, [`meal_plan`], [`due`, prepaid by default], [`arrival`], [`departure`], [`dearest_first`, false by default] |
| Guest | `name`, `age` on their first arrival (0 to 130), [`arrival`], [`departure`] |
| Prices | `adult`, [`children`, as in `[{"under": 12, "price": 20}]`]. They're for each guest and night, and the youngest band that fits applies |
| Meal plan | `name`, `prices`, [`due`, with the room by default] |
| Offer | `name`, `deal`, [`rooms`, by name], [`first_night`], [`last_night`] |
| Deal | `{"free_night": {"one_in": 4}}`, with [`at_most`] beside `one_in`, or `{"percent_off": 10}` |
| Service | `percent`, [`due`, with each room by default] |
| Tax | `name`, `levy`, [`max_nights`], [`due`, on arrival by default] |
| Levy | `{"per_person": PRICES}` or `{"percent_of_room": 5}` |

`due` is `"prepaid"` or `"on_arrival"`.

**Dates.** A room with no dates of its own has the booking's, and a guest with none has the room's. The
night of arrival counts, and the night of departure doesn't. Every night of the booking needs a room, and
every night of a room needs a guest.

**Guests who move.** Each entry in a room's `guests` is a *listing*, which puts one person in that room
for one run of nights. Someone who changes rooms needs a listing for each run, with the same name and
age, and each has to begin on the day that the one before ends. So give someone who really leaves and
comes back a new name, such as "Rosa (second visit)". A tax's `max_nights` starts again for them.

**Names.** Guests are told apart by name alone, ignoring case and spaces at either end. So label
namesakes differently, as in "John Smith" and "John Smith Jr". One person who's listed under two
spellings counts as two, and may be charged twice. The names of rooms and taxes are compared exactly, so
"City tax" and "City Tax" are two taxes, and both are charged.

The name of a guest, room, meal plan, offer or tax can't be *blank*. It's blank if it has nothing but
white space, control characters and the characters that Unicode makes invisible (its default ignorable
code points), such as a direction mark. Any other name is kept as it's typed, even one that looks empty,
such as the Braille pattern U+2800. "Ann" followed by a direction mark isn't the same guest as "Ann".

## How a room is priced

1. Each night, the guests who are there fill the places that the rate includes. The oldest go first, and
   of two of the same age, the one who's listed first. The others pay the `extra_guest` price for their
   age. The rate and those prices make up the night's *room charge*.
2. The room gets the one offer that gives it the lowest total, once steps 3 and 4 are counted. So a
   better offer may still raise what's prepaid or what's due on arrival. A percentage comes off the room
   charge of each *eligible* night, which is one in the offer's rooms and dates. With `one_in: 4`, every
   four eligible nights earn a free one, up to `at_most`, and the cheapest have their whole room charge
   removed. A night whose room charge is 0.00 isn't eligible for that.
3. Meals are added for everyone who's there. Service is a share of the remaining room charge and the
   meals, so a free night still has service on its meals.
4. Taxes are added, either for each guest who's there or as a share of the remaining room charge alone.
   `max_nights` counts each person's own nights, in any room. A share is charged in full while anyone in
   the room is within it.

With `"dearest_first": true`, the places that the adults leave go to the children whose `extra_guest`
price is highest, and at the same price to the older. So a baby whose cot is 25 is included ahead of a
nine-year-old who pays 10. An adult is anyone who's too old for all of the children's prices in the
room's `extra_guest`, and adults come first even if a child's price is higher. The setting never raises a
room charge before offers, but it can raise the total, if a night that bears less tax becomes the free
one. With or without it, the quote lists each night's guests oldest first.

[NOTES.md](NOTES.md) has the smaller rules, such as how amounts are rounded.

## Limits

A booking with no mistakes is quoted if it has up to 1,000 rooms, 1,000 nights, 1,000 listings in a room
and 10 taxes, with prices of up to 1,000,000. A larger one is quoted too, unless its amounts could pass
92,233,720,368,547,758.07, as src/ceiling.stet reckons them. Then it's either quoted correctly or refused.

A booking at all of those limits together won't fit in memory. For 1,000 rooms of four guests over 1,000
nights, the command needs 2 to 4 GB, or up to 6 GB with ten taxes.

## What's proved, and what's only tested

`stet prove` proves these of `Quote.of`, for every booking. The exact claims are in
[src/promises.stet](src/promises.stet) and [src/checks_spec.stet](src/checks_spec.stet).

- It refuses a booking whose rooms, dates, guests, offers or taxes don't fit together, or that has a
  blank name or a guest over 130. It quotes every other booking within the limits, and it never panics
  or runs forever.
- Each person is listed exactly once on each night of their stay, in the room that they're booked into,
  and on no other night.
- Each room is priced by the four steps above, with or without `dearest_first`.
- Each charge counts once, as prepaid or as due on arrival, and those two add up to the total.
- More offers never raise a total, and offers never change the meals or the per-person taxes.
- What a per-person tax comes to doesn't depend on which rooms people sleep in.
- Turning `dearest_first` on never raises a room charge before offers, and never changes the meals, the
  per-person taxes or the quote of another room.

The proofs start at a `Booking` and stop at the `Quote`. They trust Stet's libraries, assume that there's
enough memory, and know a person only by name.

Rules about a single value, such as that a price isn't negative or that an offer doesn't end before it
starts, are checked at run time. The command refuses JSON that breaks one, and Stet code that builds such
a value panics before it gets to `Quote.of`.

These are only tested, by `stet test --scripts`:

- The tests check which mistake a refusal names and in what words, which spellings are the same name,
  and that Stet's lists of white space and invisible characters are Unicode's.
- They check the printed table, the order of a night's guests, the JSON that's read and written, and the
  exit codes. The code for running out of memory was only checked by hand.
- They check that an offer whose total is too large to add up doesn't stop a better one from being quoted.
- They check that another project can use the library, and that the example above runs as shown.

The tests also compare the quotes of generated bookings, of up to 35 nights, with a separate, plain model,
and run a few very large bookings through the command.
