// What the reservations desk supplies.
import json { Json }
import time { Date }
import ./ages { AgePrices }
import ./guest { Guest, max_guest_age }
import ./money { Due, Money, Percent }
import ./names { can_be_seen, is_blank }
import ./offers { Offer }
import ./party { Occupant, Party, Spell }
import ./problem { Problem }
import ./span { Span }

part dates, checks, checks_spec

pub data Booking is Json {
  arrival: Date,
  departure: Date,
  rooms: List<Room>,
  offers: List<Offer> = [],
  service: Service? = none,
  visitor_taxes: List<Tax> = [],
}

pub data Room is Json {
  name: Text,
  nightly_rates: List<Money>,  // One for each of the room's own nights.
  included_places: Count,      // How many guests the rate covers.
  extra_guest: AgePrices,      // What each of the others pays.
  guests: List<Guest>,
  due: Due = :prepaid,
  meal_plan: MealPlan? = none,
  arrival: Date? = none,  // None means the booking's, here and for the departure.
  departure: Date? = none,
  dearest_first: Bool = false,  // Places that the adults leave go by price, and not by age.
}

// Everyone in the room takes the plan on every night, whether or not they have an included place.
pub data MealPlan is Json {
  name: Text,
  prices: AgePrices,
  due: Due? = none,  // None means when the room is.
}

// A share of each night's room charge, after offers, and of its meals.
pub data Service is Json {
  percent: Percent,
  due: Due? = none,  // None means when each room is.
}

pub data Tax is Json {
  name: Text,
  levy: Levy,
  max_nights: Count? = none,  // Many towns tax only the first nights of a stay.
  due: Due = :on_arrival,
}

pub type Levy =
  | per_person(AgePrices)
  | percent_of_room(Percent)  // A share of the room charge after offers.

pub type Count = Int where it >= 0, "can't be negative"
