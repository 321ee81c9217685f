import ./samples { fourth_night_free, july }

fn from_july_1(amounts: [Money]) -> List<RoomCharge> {
  List.filled_by(amounts.size, night => RoomCharge {
    date: july(1 + night),
    amount: amounts[night],
  })
}

// The days of July that the offer makes free in the Garden room.
fn free_days(offer: Offer, amounts: [Money]) -> List<Int> {
  var days = List<Int>()
  for night, discount in offer.discounts("Garden", from_july_1(amounts)) {
    if discount == amounts[night] { days.push(1 + night) }
  }

  days
}

test "the cheapest night is free, and not the fourth" {
  expect free_days(fourth_night_free(), [120, 90, 150, 130]) == [2]
}

test "of nights that cost the same, the last is free" {
  expect free_days(fourth_night_free(), [100, 100, 100, 100]) == [4]
}

test "three nights earn nothing, and seven earn one" {
  expect free_days(fourth_night_free(), [100, 100, 100]) == []
  expect free_days(fourth_night_free(), [1, 2, 3, 4, 5, 6, 7]) == [1]
}

test "eight nights earn the two cheapest of the stay, unless the offer has a limit" {
  amounts: List<Money> = [2, 1, 3, 4, 5, 6, 7, 8]
  once = Offer { ..fourth_night_free(), deal: :free_night(FreeNight { one_in: 4, at_most: 1 }) }
  expect free_days(fourth_night_free(), amounts) == [1, 2]
  expect free_days(once, amounts) == [2]
}

test "a night outside the offer's dates is never free, and doesn't count toward one" {
  offer = Offer { ..fourth_night_free(), first_night: july(2), last_night: july(5) }
  expect free_days(offer, [10, 80, 70, 90, 95, 10]) == [3]
  expect free_days(offer, [10, 80, 70, 90]) == []
}

type Few = Int where 0 <= it <= 3

test "nights that cost nothing, wherever they fall, don't change which others are free" (
  steps: [Few; 12],
  one_in: Few,
  at_most: Few?,
) {
  deal = FreeNight { one_in: one_in + 1, at_most: at_most.map(most => most + 1) }
  offer = Offer { name: "Free night", deal: :free_night(deal) }
  amounts = steps[..].map(step => Money.units(step))
  paid_days = List.filled_by(amounts.size, night => 1 + night).filter(day => amounts[day - 1] > 0)

  expect free_days(offer, amounts)
    == free_days(offer, amounts.filter(amount => amount > 0)).map(nth => paid_days[nth - 1])
}

test "an offer may be for some rooms only" {
  offer = Offer { ..fourth_night_free(), rooms: Set.of<Text>(["Attic"]) }
  nights = from_july_1([90, 90, 90, 90])
  expect offer.discounts("Attic", nights) == [none, none, none, 90]
  expect offer.discounts("Garden", nights) == [none, none, none, none]
}

test "a percentage comes off each eligible night" {
  offer = Offer { name: "Early bird", deal: :percent_off(15), last_night: july(2) }
  expect offer.discounts("Garden", from_july_1([100, 99.99, 100])) == [15, 15, none]
}
