// Prices that depend on a guest's age. Extra places, meals and per-person taxes each have their
// own, since a hotel and a town seldom agree on when a child starts to pay.
import json { Json }
import ./guest { Age, Guest }
import ./money { Money }

// The price for each guest and night.
pub data AgePrices is Json { adult: Money, children: List<ChildPrice> = [] }
  where has_distinct_ages(children), "has two children's prices for the same age"

pub data ChildPrice is Json { under: Age, price: Money }

fn has_distinct_ages(children: [ChildPrice]) -> Bool {
  claim result == children.all_distinct(child => child.under)

  Set.of(children.map(child => child.under)).size == children.size
}

pub fn AgePrices.at(self, age: Age) -> Money {
  claim @is_price_at(age, result)

  band = @children.filter(child => age < child.under).min_by(child => child.under)
  band?.price else @adult
}

// Whether one of the children's prices is for this age.
internal fn AgePrices.is_child(self, age: Age) -> Bool { @children.any(child => age < child.under) }

// What these guests pay together for one night.
internal fn AgePrices.total_for(self, guests: [Guest]) -> Money {
  claim succeeds == money.fits(@hundredths_for(guests))
  claim if succeeds { result == guests.sum(guest => @at(guest.age)) }

  money.sum(guests.map(guest => @at(guest.age)))
}

pub spec fn AgePrices.hundredths_for(self, guests: [Guest]) -> Int {
  claim result >= 0

  guests.sum(guest => @at(guest.age).units)
}

// A guest pays the price of the youngest band that they're in, or else the adult price.
pub spec fn AgePrices.is_price_at(self, age: Int, price: Money) -> Bool {
  if every band in @children { age >= band.under } { return price == @adult }

  any band in @children {
    age < band.under
      and price == band.price
      and every other in @children { age >= other.under or band.under <= other.under }
  }
}
