// Which of several offers a room gets.
import ./booking { Service }
import ./guest { Guest }
import ./offers { FreeNight }
import ./quote { Quote }
import ./samples {
  amounts, ann, ben, fourth_night_free, garden, july, percent_off, room_at, stay_in,
}

// The name of the offer that a room with these rates gets.
fn best(on_offer: [Offer], rates: [Money]) -> Text? {
  Quote.of(Booking { ..stay_in([room_at(rates)]), offers: on_offer }).rooms[0].offer
}

test "the offer that saves the most is chosen, in whatever order they're listed" {
  week = Offer { name: "Week", deal: :free_night(FreeNight { one_in: 7 }), first_night: july(2) }
  both = each([week, fourth_night_free()], [fourth_night_free(), week])
  expect best(both, [1, 90, 90, 90, 90, 90, 90, 90]) == "Fourth night free"
  expect best(both, [90, 90, 90]) is none
}

test "a percentage and a free night don't combine, and the first wins a tie" {
  both = [percent_off("Sale", 25), fourth_night_free()]
  expect best(both, [100, 100, 100, 100]) == "Sale"
  expect best(both.reversed(), [100, 100, 100, 100]) == "Fourth night free"
  expect best(both.reversed(), [100, 100, 100, 99]) == "Sale"
}

test "the offer with the lowest total applies, though another takes more off the room" {
  sale = percent_off("Sale", 12)
  eighth = Offer { name: "Eighth night free", deal: :free_night(FreeNight { one_in: 8 }) }
  stay = Booking { ..stay_in([room_at([100; 8])]), offers: each([sale, eighth], [eighth, sale]) }
  tax = Tax { name: "City tax", levy: :percent_of_room(10), max_nights: 7 }

  taxed = Quote.of(Booking { ..stay, visitor_taxes: [tax] })
  expect taxed.rooms[0].offer == "Sale" and amounts(taxed) == (704, 61.60, 765.60)

  untaxed = Quote.of(stay)
  expect untaxed.rooms[0].offer == "Eighth night free" and amounts(untaxed) == (700, 0, 700)
}

test "of offers that give the same total, the first listed applies" {
  a = Offer { ..percent_off("A", 20), last_night: july(1) }
  b = Offer { ..percent_off("B", 25), first_night: july(2) }
  tax = Tax { name: "City tax", levy: :percent_of_room(25), max_nights: 1 }
  stay = Booking { ..stay_in([room_at([100, 100])]), visitor_taxes: [tax] }

  a_first = Quote.of(Booking { ..stay, offers: [a, b] })
  expect a_first.rooms[0].offer == "A" and amounts(a_first) == (180, 20, 200)

  b_first = Quote.of(Booking { ..stay, offers: [b, a] })
  expect b_first.rooms[0].offer == "B" and amounts(b_first) == (175, 25, 200)
}

test "offers are compared with the tax that a late arrival brings back" {
  second = Offer { ..percent_off("Second night", 21), first_night: july(2), last_night: july(2) }
  last = Offer { ..percent_off("Last night", 20), first_night: july(4) }
  tax = Tax { name: "City tax", levy: :percent_of_room(10), max_nights: 1 }
  stay = Booking { ..stay_in([garden([ann])]), offers: [second, last], visitor_taxes: [tax] }
  joined = Booking { ..stay, rooms: [garden([ann, Guest { ..ben, arrival: july(4) }])] }

  expect Quote.of(stay).rooms[0].offer == "Second night"
  expect Quote.of(joined).rooms[0].offer == "Last night"
}

test "one more offer may lower the total and still raise what's prepaid" {
  second = Offer { ..percent_off("Second night", 50), first_night: july(2) }
  first = Offer { ..percent_off("First night", 48), last_night: july(1) }
  tax = Tax { name: "City tax", levy: :percent_of_room(10), max_nights: 1 }
  stay = Booking { ..stay_in([garden([ann], [100, 100])]), visitor_taxes: [tax] }
  expect amounts(Quote.of(Booking { ..stay, offers: [second] })) == (150, 10, 160)

  both = Quote.of(Booking { ..stay, offers: [second, first] })
  expect both.rooms[0].offer == "First night" and amounts(both) == (152, 5.20, 157.20)
}

test "offers for different nights don't combine either" {
  early = Offer { ..fourth_night_free(), name: "Early", last_night: july(4) }
  late = Offer { ..fourth_night_free(), name: "Late", first_night: july(5) }
  quote = Quote.of(Booking { ..stay_in([garden([ann], [100; 8])]), offers: [early, late] })
  expect quote.rooms[0].offer == "Early" and quote.payment.total == 700
}

// Each takes 20.01 off, but the second night's service would be rounded up without it.
test "a hundredth that's saved in rounding decides between offers" {
  first = Offer { ..percent_off("First night", 20), last_night: july(1) }
  second = Offer { ..percent_off("Second night", 20), first_night: july(2) }
  stay = Booking { ..stay_in([room_at([100.04, 100.05])]), service: Service { percent: 10 } }
  expect Quote.of(Booking { ..stay, offers: [first] }).payment.total == 198.09
  expect Quote.of(Booking { ..stay, offers: [first, second] }).payment.total == 198.08
}

test "a room is quoted with its best offer, though its other totals are too large to add up" {
  rates: List<Money> = [60_000_000_000_000_000, 60_000_000_000_000_000]
  weak = percent_off("Weak", 1)
  half = percent_off("Half", 50)
  expect best(each([weak, half], [half, weak]), rates) == "Half"
  expect best([weak], rates) fails :too_large
}
