// Small bookings for the tests to start from.
import time { Date }
import ./ages { AgePrices, ChildPrice, Guest }
import ./booking { Booking, MealPlan, Room }
import ./money { Money, Percent }
import ./offers { FreeNight, Offer }

pub fn july(day: Int) -> Date { Date.of(2027, 7, day) else panic("July has no such day") }

// A room for one adult, who pays just the rate.
pub fn room_at(nightly_rates: [Money], name: Str = "Garden") -> Room {
  guests: List<Guest> = [Guest { name: "Guest in {name}", age: 40 }]
  Room { name, nightly_rates, included_places: 2, extra_guest: by_age(40, 20), guests }
}

// Two adults, a child who pays 20 extra, and an infant who pays nothing.
pub fn family_room(nightly_rates: [Money]) -> Room {
  Room { ..room_at(nightly_rates), guests: guests_aged([41, 39, 9, 2]) }
}

// One night at 100, with one place. Ann is listed first, and then the others.
pub fn ann_with(others: [Guest]) -> Room {
  Room {
    name: "Garden",
    nightly_rates: [100],
    included_places: 1,
    extra_guest: AgePrices { adult: 30, children: [ChildPrice { under: 12, price: 10 }] },
    guests: [Guest { name: "Ann", age: 41 }] + others,
  }
}

pub fn guests_aged(years: [Int]) -> List<Guest> {
  List.filled_by(years.size, at => Guest { name: "Guest {at + 1}", age: years[at] })
}

// Children are under 12, and are free under 3.
pub fn by_age(adult: Money, child: Money) -> AgePrices {
  AgePrices {
    adult,
    children: [ChildPrice { under: 3, price: 0 }, ChildPrice { under: 12, price: child }],
  }
}

// A stay from 1 July, with as many nights as the first room has rates.
pub fn stay_in(rooms: [Room]) -> Booking {
  Booking { arrival: july(1), departure: july(1 + rooms[0].nightly_rates.size), rooms }
}

// It costs 35 a night in `family_room`.
pub fn breakfast() -> MealPlan { MealPlan { name: "Breakfast", prices: by_age(14, 7) } }

pub fn fourth_night_free() -> Offer {
  Offer { name: "Fourth night free", deal: :free_night(FreeNight { one_in: 4 }) }
}

pub fn percent_off(name: Str, percent: Percent) -> Offer {
  Offer { name, deal: :percent_off(percent) }
}
