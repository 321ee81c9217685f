// Prices that depend on a guest's age. Extra places, meals and per-person taxes each have their
// own, since a hotel and a town seldom agree on when a child starts to pay.
import json { Json }
import time { Date }
import ./money { Money }

// In whole years, on the day of the person's first arrival.
pub type Age = Int where it >= 0, "can't be negative"

// A greater age is a slip, such as a year of birth. It's a Problem and not part of Age, so that the
// refusal can name the guest, and a children's price can still go past it.
pub const max_guest_age = 130

// Listings with the same name are one person, who moves from one to the next.
pub data Guest is Json {
  name: Text,
  age: Age,
  arrival: Date? = none,  // None means the room's, here and for the departure.
  departure: Date? = none,
}

// The price for each guest and night.
pub data AgePrices is Json { adult: Money, children: List<ChildPrice> = [] }
  where has_distinct_ages(children), "has two children's prices for the same age"

pub data ChildPrice is Json { under: Age, price: Money }

fn has_distinct_ages(children: [ChildPrice]) -> Bool {
  claim result == children.all_distinct(child => child.under)

  Set.of(children.map(child => child.under)).size == children.size
}

pub fn AgePrices.at(self, age: Age) -> Money {
  claim @is_price_at(age, result)

  band = @children.filter(child => age < child.under).min_by(child => child.under)
  band?.price else @adult
}

// Whether one of the children's prices is for this age.
internal fn AgePrices.is_child(self, age: Age) -> Bool { @children.any(child => age < child.under) }

// What these guests pay together for one night.
internal fn AgePrices.total_for(self, guests: [Guest]) -> Money {
  claim succeeds == money.fits(@hundredths_for(guests))
  claim if succeeds { result == guests.sum(guest => @at(guest.age)) }

  money.sum(guests.map(guest => @at(guest.age)))
}

pub spec fn AgePrices.hundredths_for(self, guests: [Guest]) -> Int {
  claim result >= 0

  guests.sum(guest => @at(guest.age).units)
}

// A guest pays the price of the youngest band that they're in, or else the adult price.
pub spec fn AgePrices.is_price_at(self, age: Int, price: Money) -> Bool {
  if every band in @children { age >= band.under } { return price == @adult }

  any band in @children {
    age < band.under
      and price == band.price
      and every other in @children { age >= other.under or band.under <= other.under }
  }
}
