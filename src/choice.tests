import ./booking { Service }
import ./offers { FreeNight }
import ./quote { Quote }
import ./samples { fourth_night_free, july, percent_off, room_at, stay_in }

// The name of the offer that a room with these rates gets.
fn best(on_offer: [Offer], rates: [Money]) -> Text? {
  Quote.of(Booking { ..stay_in([room_at(rates)]), offers: on_offer }).rooms[0].offer
}

test "the offer that saves the most is chosen, in whatever order they're listed" {
  week = Offer { name: "Week", deal: :free_night(FreeNight { one_in: 7 }), first_night: july(2) }
  both = each([week, fourth_night_free()], [fourth_night_free(), week])
  expect best(both, [1, 90, 90, 90, 90, 90, 90, 90]) == "Fourth night free"
  expect best(both, [90, 90, 90]) is none
}

test "a percentage and a free night don't combine, and the first wins a tie" {
  both = [percent_off("Sale", 25), fourth_night_free()]
  expect best(both, [100, 100, 100, 100]) == "Sale"
  expect best(both.reversed(), [100, 100, 100, 100]) == "Fourth night free"
  expect best(both.reversed(), [100, 100, 100, 99]) == "Sale"
}

// Each takes 20.01 off, but the second night's service would be rounded up without it.
test "a hundredth that's saved in rounding decides between offers" {
  first = Offer { ..percent_off("First night", 20), last_night: july(1) }
  second = Offer { ..percent_off("Second night", 20), first_night: july(2) }
  stay = Booking { ..stay_in([room_at([100.04, 100.05])]), service: Service { percent: 10 } }
  expect Quote.of(Booking { ..stay, offers: [first] }).payment.total == 198.09
  expect Quote.of(Booking { ..stay, offers: [first, second] }).payment.total == 198.08
}

test "a room is quoted with its best offer, though its other totals are too large to add up" {
  rates: List<Money> = [60_000_000_000_000_000, 60_000_000_000_000_000]
  weak = percent_off("Weak", 1)
  half = percent_off("Half", 50)
  expect best(each([weak, half], [half, weak]), rates) == "Half"
  expect best([weak], rates) fails :too_large
}
