// These tests run the real main on a simulated machine.
import server/scenarios { CommandResult, run_command, start_command }
import ./ages { ChildPrice }
import ./booking { MealPlan, Room, Tax }
import ./guest { Guest }
import ./offers { Offer }
import ./plans { Plan }
import ./samples { ann, breakfast, garden, july, percent_off, room_at, stay_in }

const family: Str = embed "../examples/family.json"
const family_quote: Str = embed "../examples/family.txt"

const changing_rooms: Str = embed "../examples/changing_rooms.json"
const changing_rooms_quote: Str = embed "../examples/changing_rooms.txt"

const first_night_as_json = `
  { "rooms": [ { "name": "Garden", "offer": "Fourth night free",
  "nights": [ { "date": "2027-07-01", "rate": 120.00, "places": [
    { "guest": { "name": "Ann", "age": 41 }, "is_included": true, "extra_charge": 0.00 },
    { "guest": { "name": "Ben", "age": 39 }, "is_included": true, "extra_charge": 0.00 },
    { "guest": { "name": "Leo", "age": 9 }, "is_included": false, "extra_charge": 20.00 },
    { "guest": { "name": "Mia", "age": 2 }, "is_included": false, "extra_charge": 0.00 } ],
  "before_offer": 140.00, "discount": 140.00,
  "room": { "name": "Room", "amount": 0.00, "due": "prepaid" },
  "meals": { "name": "Breakfast", "amount": 35.00, "due": "prepaid" },
  "service": { "name": "Service", "amount": 3.50, "due": "prepaid" },
  "taxes": [ { "name": "City tax", "amount": 5.00, "due": "on_arrival" } ],
  "payment": { "prepaid": 38.50, "on_arrival": 5.00, "total": 43.50 } },
  `

fn with_tool(scene: fn()) {
  scenarios.run(main, autostart: false, files: [("family.json", family)], scene)
}

// Expects the command to refuse this input with this message, and to print no quote.
fn expect_refusal(input: Str, message: Str) {
  expect run_command("", input) == CommandResult { exit_code: 1, stderr: "stay-quote: {message}\n" }
}

fn printed_quote(booking: Booking) -> Quote {
  printed = run_command("--json", input: json.encode(booking))
  expect (printed.exit_code, printed.stderr) == (0, "")
  json.decode_strict<Quote>(printed.stdout)
}

// One night in the Garden, with just one included place for the two of them.
fn ann_and(name: Str, age: Int) -> Booking {
  stay_in([Room { ..garden([ann, Guest { name, age }], [100]), included_places: 1 }])
}

test "the example is quoted from a file or from standard input" with scenarios {
  with_tool(() => {
    expect run_command("family.json") == CommandResult { stdout: family_quote }
    expect run_command("", input: family) == CommandResult { stdout: family_quote }
    expect run_command("-", input: family) == CommandResult { stdout: family_quote }
  })
}

test "--json prints the quote that the library returns" with scenarios {
  with_tool(() => {
    printed = run_command("--json family.json")
    expect printed.exit_code == 0
    expect json.decode_strict<Quote>(printed.stdout) == Quote.of(json.decode<Booking>(family))
  })
}

// Reading it back can't show a renamed field, which would break the programs that use this output.
test "--json names each part of a night" with scenarios {
  with_tool(() => {
    printed = run_command("--json family.json").stdout.words().list().join(" ")
    expect printed.starts_with(first_night_as_json.words().list().join(" "))
  })
}

test "the command prints the library's quote for any sound booking" (plan: Plan) with scenarios {
  booking = plan.booking()
  input = json.encode(booking)
  with_tool(() => {
    expect run_command("", input) == CommandResult { stdout: report.text(Quote.of(booking)) }

    printed = run_command("--json", input)
    expect printed.exit_code == 0
    expect json.decode_strict<Quote>(printed.stdout) == Quote.of(booking)
  })
}

test "a field that's given twice is refused, since one of them would be lost" with scenarios {
  with_tool(() => {
    expect_refusal(
      family.replace(`"due": "on_arrival"`, `"guests": [{"name": "Tom", "age": 3}]`),
      `"rooms[1].guests": appears twice`,
    )
  })
}

test "an offer can't name a room twice, since one was probably meant for another" with scenarios {
  with_tool(() => {
    expect_refusal(
      family.replace(`["Garden"]`, `["Garden", "Garden"]`),
      `"offers[0].rooms[1]": appears twice`,
    )
  })
}

test "a whole number can't be written with a point" with scenarios {
  reason = "must be a whole number, without a point"
  with_tool(() => {
    expect_refusal(
      family.replace(`"age": 41`, `"age": 41.0`),
      `"rooms[0].guests[2].age": ` + reason,
    )
    expect_refusal(
      family.replace(`"included_places": 2`, `"included_places": 2.0`),
      `"rooms[0].included_places": ` + reason,
    )
  })
}

test "a mistake in a booking is named" with scenarios {
  with_tool(() => {
    expect_refusal(
      family.replace("[120,", "[-120,"),
      `"rooms[0].nightly_rates[0]": can't be negative`,
    )
    expect_refusal(
      family.replace("[120,", "[120.005,"),
      `"rooms[0].nightly_rates[0]": must have at most 2 digits after the point`,
    )
    expect_refusal(
      family.replace(`"departure"`, `"offer": [], "departure"`),
      `line 3: offer isn't allowed here. Did you mean offers?`,
    )
    expect_refusal(
      family.replace(`"percent_off": 10`, `"percent_off": 101`),
      `"offers[1].deal.percent_off": must be from 0 to 100`,
    )
    expect_refusal(
      family.replace(`"one_in": 4`, `"one_in": 0`),
      `"offers[0].deal.free_night.one_in": must be at least 1`,
    )
    expect_refusal(
      family.replace(`"age": 2}`, `"age": -2}`),
      `"rooms[0].guests[0].age": can't be negative`,
    )
    expect_refusal(
      family.replace(`"max_nights": 7`, `"max_nights": -1`),
      `"visitor_taxes[0].max_nights": can't be negative`,
    )
    expect_refusal(
      family.replace(`"included_places": 2`, `"included_places": -1`),
      `"rooms[0].included_places": can't be negative`,
    )
    expect_refusal(
      family.replace(`"percent": 10`, `"percent": -1`),
      `"service.percent": must be from 0 to 100`,
    )
    expect_refusal(
      family.replace(`"percent": 10`, `"percent": 10.00001`),
      `"service.percent": must have at most 4 digits after the point`,
    )
    expect_refusal(
      family.replace(`["Garden"]`, `["Gardn"]`),
      `offer "Fourth night free" is for room "Gardn", which isn't in the booking`,
    )
    expect_refusal(family.replace(`"Sam"`, `"leo"`), `guest "leo" is listed twice`)
    expect_refusal(
      family.replace(`"last_night"`, `"first_night": "2027-07-03", "last_night"`),
      `"offers[1]": has its last night before its first`,
    )
    expect_refusal(family.replace("[120, ", "["), `room "Garden" has 3 rates for 4 nights`)
    expect_refusal(family.replace(`"Attic"`, `"Garden"`), `two rooms are named "Garden"`)
    expect_refusal(
      family.replace("[120,", "[92233720368547758.07,"),
      "the amounts are too large to add up",
    )
    expect_refusal(
      family.replace("2027-07-05", "2027-06-05"),
      "the departure, 2027-06-05, isn't after the arrival, 2027-07-01",
    )
  })
}

test "a booking with no rooms, or a room with no guests, is named" with scenarios {
  with_tool(() => {
    expect_refusal(
      `{"arrival": "2027-07-01", "departure": "2027-07-02", "rooms": []}`,
      "the booking has no rooms",
    )
    expect_refusal(
      family.replace(`{"name": "Rosa", "age": 68}, {"name": "Sam", "age": 15}`, ""),
      `room "Attic" has no guests`,
    )
  })
}

test "a tax that's listed twice is named, whatever its amounts" with scenarios {
  taxes: List<Tax> = [
    Tax { name: "City tax", levy: :percent_of_room(10) },
    Tax { name: "City tax", levy: :percent_of_room(5) },
  ]

  stay = Booking { ..stay_in([room_at([100])]), visitor_taxes: taxes }
  with_tool(() => expect_refusal(json.encode(stay), `tax "City tax" is listed twice`))
}

test "an offer for no rooms is named, and one with no list is for every room" with scenarios {
  offer = percent_off("Early bird", 10)
  stay = Booking { ..stay_in([room_at([100])]), offers: [offer] }
  message = `offer "Early bird" has an empty list of rooms. Leave the list out to mean every room`

  expect Quote.of(stay).payment.total == 90
  with_tool(() => {
    expect_refusal(
      json.encode(Booking { ..stay, offers: [Offer { ..offer, rooms: Set<Text>() }] }),
      message,
    )
    expect_refusal(family.replace(`"last_night"`, `"rooms": [], "last_night"`), message)
  })
}

test "a blank name is refused, and the message says whose it is" with scenarios {
  name = each("", "  ", "\u{200e}")
  room = room_at([100])
  stay = stay_in([room])
  with_guest = Room { ..room, guests: room.guests + [Guest { name, age: 30 }] }
  with_meals = Room { ..room, meal_plan: MealPlan { ..breakfast(), name } }
  tax = Tax { name, levy: :percent_of_room(10) }

  with_tool(() => {
    expect_refusal(json.encode(stay_in([with_guest])), `a guest in room "Garden" has a blank name`)
    expect_refusal(
      json.encode(stay_in([with_meals])),
      `the meal plan of room "Garden" has a blank name`,
    )
    expect_refusal(json.encode(stay_in([Room { ..room, name }])), "a room has a blank name")
    expect_refusal(
      json.encode(Booking { ..stay, offers: [percent_off(name, 10)] }),
      "an offer has a blank name",
    )
    expect_refusal(json.encode(Booking { ..stay, visitor_taxes: [tax] }), "a tax has a blank name")
  })
}

test "a guest whose name can't be seen is refused, and isn't charged" with scenarios {
  name = each("\u{200e}", "\u{ad}", "\u{0}", "\u{3164}", "\u{202a}\u{202c}", " \u{200e} ")
  with_tool(() => {
    expect_refusal(json.encode(ann_and(name, 41)), `a guest in room "Garden" has a blank name`)
  })
}

test "a name that has something to see is quoted as it was typed" with scenarios {
  name = each("Ann\u{200e}", "李", "7", "\u{200f}دينا\u{200f}")
  with_tool(() => {
    quote = printed_quote(stay_in([garden([Guest { name, age: 41 }], [100])]))
    expect quote.payment.total == 100 and quote.rooms[0].nights[0].places[0].guest.name == name
  })
}

test "a guest who's over 130 is refused, and the message names them and their room" with scenarios {
  attic = Room {
    ..room_at([80, 80], "Attic"),
    arrival: july(3),
    guests: [Guest { name: "Rosa", age: 1959 }],
  }

  two_rooms = stay_in([garden([ann]), attic])
  with_tool(() => {
    expect_refusal(
      json.encode(ann_and("Leo", 2018)),
      `guest "Leo" in room "Garden" is aged 2018, but an age is at most 130`,
    )
    expect_refusal(
      json.encode(ann_and("Rosa", 131)),
      `guest "Rosa" in room "Garden" is aged 131, but an age is at most 130`,
    )
    expect_refusal(
      json.encode(two_rooms),
      `guest "Rosa" in room "Attic" is aged 1959, but an age is at most 130`,
    )
  })
}

test "ages from 0 to 130 are quoted, and a children's price may go past that" with scenarios {
  var under_200 = ann_and("Rosa", 130)
  under_200.rooms[0].extra_guest.children = [ChildPrice { under: 200, price: 10 }]

  with_tool(() => {
    expect printed_quote(ann_and("Leo", 9)).payment.total == 110
    expect printed_quote(ann_and("Mia", 0)).payment.total == 110
    expect printed_quote(under_200).payment.total == 110

    quote = printed_quote(ann_and("Rosa", 130))
    expect quote.payment.total == 130
    expect quote.rooms[0].nights[0].places.map(place => "{place.guest.name} {place.extra_charge}")
      == ["Rosa 0.00", "Ann 30.00"]
  })
}

test "a family that changes rooms is quoted, and the quote doesn't repeat their dates"
    with scenarios {
  with_tool(() => {
    expect run_command("", input: changing_rooms) == CommandResult { stdout: changing_rooms_quote }

    printed = run_command("--json", input: changing_rooms).stdout
    expect json.decode_strict<Quote>(printed).payment.total == 592
    expect not printed.contains("departure") and not printed.contains(`"arrival"`)
  })
}

test "a mistake in a room's or a guest's dates is named" with scenarios {
  leo_leaves = `"departure": "2027-07-03"`
  with_tool(() => {
    expect_refusal(
      changing_rooms.replace(leo_leaves, `"departure": "2027-07-04"`),
      `guest "Leo" is listed twice`,
    )
    expect_refusal(
      changing_rooms.replace(leo_leaves, `"departure": "2027-07-02"`),
      `guest "Leo" is in no room on the night of 2027-07-02, between two of their listings`,
    )
    expect_refusal(
      changing_rooms.replace(`"age": 9}`, `"age": 10}`),
      `guest "Leo" is aged 9 in one listing and 10 in another`,
    )
    expect_refusal(
      changing_rooms.replace(`68`, `68, "arrival": "2027-07-02"`),
      `guest "Rosa" is in room "Attic" on the night of 2027-07-02, which is outside its dates`,
    )
    expect_refusal(
      changing_rooms.replace(`68`, `68, "departure": "2027-07-03"`),
      `guest "Rosa" has no nights in room "Attic", since their departure isn't after their arrival`,
    )
    expect_refusal(
      changing_rooms.replace("[80, 70]", `[80, 70, 70], "departure": "2027-07-06"`),
      `room "Attic" is taken on the night of 2027-07-05, which is outside the booking's dates`,
    )
    expect_refusal(
      changing_rooms.replace("[80, 70]", "[80, 70, 70, 70]"),
      `room "Attic" has 4 rates for 2 nights`,
    )
  })
}

// Ann, Leo and Mia for four nights. `setting` is the JSON of `dearest_first`, if it's given.
fn with_a_cot(setting: Str?) -> Text {
  booking = `
    {"arrival": "2027-07-01", "departure": "2027-07-05", "rooms": [{SETTING
     "name": "Garden", "nightly_rates": [100, 100, 100, 100], "included_places": 2,
     "extra_guest": {"adult": 30,
       "children": [{"under": 12, "price": 10}, {"under": 3, "price": 25}]},
     "guests": [{"name": "Mia", "age": 1}, {"name": "Leo", "age": 9}, {"name": "Ann", "age": 41}]}]}
    `

  booking.replace("SETTING", setting.map(value => "\"dearest_first\": {value},") else "")
}

test "dearest_first is read from the JSON, and is false if it's left out" with scenarios {
  with_tool(() => {
    table = run_command("", input: with_a_cot("true")).stdout.words().list().join(" ")
    expect table.count("Ann, aged 41 included Leo, aged 9 10.00 Mia, aged 1 included") == 4
    expect table.ends_with("Total for the stay 440.00 0.00 440.00")

    left_out = run_command("--json", input: with_a_cot(none))
    expect json.decode_strict<Quote>(left_out.stdout).payment.total == 500
    expect run_command("--json", input: with_a_cot("false")) == left_out
  })
}

test "a dearest_first that isn't true or false is refused" with scenarios {
  setting = each(`"yes"`, `"true"`, "1", "0", "null", "[]")
  reason = if setting == "null" { "is null" } else { "must be true or false" }
  with_tool(() => expect_refusal(with_a_cot(setting), `"rooms[0].dearest_first": ` + reason))
}

test "a wrong option ends the command with 2, and prints no quote" with scenarios {
  with_tool(() => {
    printed = run_command("--jsn family.json")
    expect (printed.exit_code, printed.stdout) == (2, "") and printed.stderr.contains("--jsn")
  })
}

test "a missing file ends the command with 2" with scenarios {
  with_tool(() => {
    expect run_command("x")
      == CommandResult { exit_code: 2, stderr: "stay-quote: \"x\": no such file or folder\n" }
  })
}

test "lost output ends the command with 3" with scenarios {
  with_tool(() => {
    process = start_command("family.json")
    process.close_output()
    expect process.wait_for_exit(1m) == 3
  })
}
