// What's charged for a night beside the room itself. The `for_` functions give the lines of a
// quote. Offers are compared by the `_amount` functions that those call, which allocate no names.
import time { DayNumber }
import ./ages { AgePrices }
import ./booking { Room, Service, Tax }
import ./guest { Guest }
import ./money { Charge, Money }
import ./occupancy { Occupancy }
import ./party { Occupant, guests_of }
import ./problem { Problem }

pub fn for_meals(room: Room, guests: [Guest]) -> Charge? {
  claim succeeds == money.fits(meals_cost(room, guests))
  claim if succeeds { is_for_meals(room, guests, result) }

  plan = try room.meal_plan
  Charge { name: plan.name, amount: plan.prices.total_for(guests), due: plan.due else room.due }
}

// In hundredths, for one night.
pub spec fn meals_cost(room: Room, guests: [Guest]) -> Int {
  if room.meal_plan is some(plan) { plan.prices.hundredths_for(guests) } else { 0 }
}

// This looks at the guests and the room's plan alone, so no offer can change it.
pub spec fn is_for_meals(room: Room, guests: [Guest], meals: Charge?) -> Bool {
  plan = room.meal_plan else return meals is none
  meals is some(charge)
    and charge.name == plan.name
    and charge.amount == guests.sum(guest => plan.prices.at(guest.age))
    and charge.due == (plan.due else room.due)
}

// `room` is what's left of the room charge after the offer.
pub fn for_service(service: Service?, room: Charge, meals: Charge?) -> Charge? {
  claim if money.fits(room.amount.units + (meals?.amount else 0).units) { succeeds }
  claim if succeeds { is_for_service(service, room, meals, result) }

  terms = try service
  amount = service_amount(terms, room.amount, meals) else fail Problem.too_large
  Charge { name: "Service", amount, due: terms.due else room.due }
}

// It's none if the room charge and the meals are too large to add up.
pub fn service_amount(terms: Service, room_charge: Money, meals: Charge?) -> Money? {
  money.percent_of(try room_charge.checked_add(meals?.amount else 0), terms.percent)
}

pub spec fn is_for_service(
  service: Service?,
  room: Charge,
  meals: Charge?,
  charged: Charge?,
) -> Bool {
  terms = service else return charged is none
  charged is some(charge)
    and charge.name == "Service"
    and money.is_percent_of(
      charge.amount,
      room.amount.units + (meals?.amount else 0).units,
      terms.percent,
    )
    and charge.due == (terms.due else room.due)
}

// `room_charge` is what's left after the offer.
pub fn for_tax(tax: Tax, present: Occupancy, day: DayNumber, room_charge: Money) -> Charge {
  proved require is_latest(present.latest_first_night, present.occupants)
  claim if money.fits(tax_ceiling(tax, guests_of(present.occupants), room_charge.units)) {
    succeeds
  }

  claim if succeeds { is_for_tax(tax, present.occupants, day, room_charge, result) }

  amount = match tax.levy {
    :per_person(prices) => personal_tax_amount(tax, prices, present, day)
    :percent_of_room(_) => room_tax_amount(tax, present, day, room_charge)
  }

  Charge { name: tax.name, amount, due: tax.due }
}

fn personal_tax_amount(tax: Tax, prices: AgePrices, present: Occupancy, day: DayNumber) -> Money {
  if has_stopped(tax, present.latest_first_night, day) { return 0 }

  money.sum(present.occupants.map(each => {
    if has_stopped(tax, each.first_night, day) { 0 } else { prices.at(each.age) }
  }))
}

// The part of a tax that an offer can change, which is 0 for a per-person tax.
pub fn room_tax_amount(tax: Tax, present: Occupancy, day: DayNumber, room_charge: Money) -> Money {
  :percent_of_room(percent) = tax.levy else return 0
  if has_stopped(tax, present.latest_first_night, day) { return 0 }
  money.percent_of(room_charge, percent)
}

// Whether the tax has stopped for someone with this first night. None means that nobody's there.
fn has_stopped(tax: Tax, first_night: DayNumber?, day: DayNumber) -> Bool {
  first = first_night else return true
  tax.max_nights is some(taxed_nights) and day - first >= taxed_nights
}

pub spec fn is_latest(first_night: DayNumber?, occupants: [Occupant]) -> Bool {
  latest = first_night else return occupants.size == 0
  occupants.any(each => each.first_night == latest)
    and occupants.all(each => each.first_night <= latest)
}

// The most that a tax can come to for one night, in hundredths. A percentage is at most 100.
pub spec fn tax_ceiling(tax: Tax, guests: [Guest], room_charge: Int) -> Int {
  match tax.levy {
    :per_person(prices) => prices.hundredths_for(guests)
    :percent_of_room(_) => room_charge
  }
}

// A per-person tax doesn't look at the room charge, so no offer can change it.
pub spec fn is_for_tax(
  tax: Tax,
  occupants: [Occupant],
  day: Int,
  room_charge: Money,
  charge: Charge,
) -> Bool {
  charge.name == tax.name and charge.due == tax.due and match tax.levy {
    :per_person(_) => charge.amount.units == occupants.sum(each => owed_by(each, tax, day))
    :percent_of_room(percent) => if occupants.any(each => is_within(each, tax, day)) {
      money.is_percent_of(charge.amount, room_charge.units, percent)
    } else {
      charge.amount == 0
    }
  }
}

// What one person pays of a per-person tax on a night of their stay, in hundredths.
pub spec fn owed_by(occupant: Occupant, tax: Tax, day: Int) -> Int {
  claim result >= 0

  if is_within(occupant, tax, day) and tax.levy is :per_person(prices) {
    prices.at(occupant.age).units
  } else {
    0
  }
}

// Counting this night, they've stayed for no more than the tax's `max_nights`.
pub spec fn is_within(occupant: Occupant, tax: Tax, day: Int) -> Bool {
  if tax.max_nights is some(limit) { day - occupant.first_night + 1 <= limit } else { true }
}
