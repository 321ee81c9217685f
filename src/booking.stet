// What the reservations desk supplies.
import json { Json }
import time { Date }
import unicode
import ./ages { AgePrices, Guest }
import ./money { Due, Money, Percent }
import ./offers { Offer }
import ./problem { Problem }

pub data Booking is Json {
  arrival: Date,
  departure: Date,
  rooms: List<Room>,
  offers: List<Offer> = [],
  service: Service? = none,
  visitor_taxes: List<Tax> = [],
}

pub data Room is Json {
  name: Text,
  nightly_rates: List<Money>,  // One for each night, from the night of arrival.
  included_places: Count,      // How many guests the rate covers.
  extra_guest: AgePrices,      // What each of the others pays.
  guests: List<Guest>,
  due: Due = :prepaid,
  meal_plan: MealPlan? = none,
}

// Everyone in the room takes the plan on every night, whether or not they have an included place.
pub data MealPlan is Json {
  name: Text,
  prices: AgePrices,
  due: Due? = none,  // None means when the room is.
}

// A share of each night's room charge, after offers, and of its meals.
pub data Service is Json {
  percent: Percent,
  due: Due? = none,  // None means when each room is.
}

pub data Tax is Json {
  name: Text,
  levy: Levy,
  max_nights: Count? = none,  // Many towns tax only the first nights of a stay.
  due: Due = :on_arrival,
}

pub type Levy =
  | per_person(AgePrices)
  | percent_of_room(Percent)  // A share of the room charge after offers.

pub type Count = Int where it >= 0, "can't be negative"

pub fn Booking.night_count(self) -> Int { time.days_between(@arrival, @departure) }

// Refuses a booking whose parts don't fit together.
pub fn Booking.validate(self) {
  claim if succeeds {
    every room in @rooms { room.nightly_rates.size == @night_count() }
  }

  nights = @night_count()
  if nights < 1 { fail Problem.no_nights(@arrival, @departure) }
  if @rooms.is_empty() { fail Problem.no_rooms }

  var room_names = Set<Text>()
  for room in @rooms {
    if not room_names.add(room.name) { fail Problem.room_listed_twice(room.name) }
    if room.nightly_rates.size != nights {
      fail Problem.wrong_rate_count(room.name, room.nightly_rates.size, nights)
    }
  }

  // A misspelled name would silently cost the guests their offer.
  for offer in @offers {
    names = offer.rooms else continue
    for name in names {
      if not room_names.has(name) { fail Problem.unknown_room(offer.name, name) }
    }
  }

  @validate_guests()
}

// A guest who's listed twice would be charged twice, and one who's left out wouldn't be taxed.
fn Booking.validate_guests(self) {
  var names = Set<Text>()
  for room in @rooms {
    if room.guests.is_empty() { fail Problem.no_guests(room.name) }
    for guest in room.guests {
      if not names.add(unicode.name_key(guest.name)) { fail Problem.guest_listed_twice(guest.name) }
    }
  }
}
