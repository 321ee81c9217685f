// What's charged for a night beside the room itself.
import ./ages { Guest }
import ./booking { Room, Service, Tax }
import ./money { Charge, Money }

pub fn for_meals(room: Room) -> Charge? {
  claim succeeds == money.fits(meals_cost(room))
  claim if succeeds { is_for_meals(room, result) }

  plan = try room.meal_plan
  Charge {
    name: plan.name,
    amount: plan.prices.total_for(room.guests),
    due: plan.due else room.due,
  }
}

// In hundredths, for one night.
pub spec fn meals_cost(room: Room) -> Int {
  if room.meal_plan is some(plan) { plan.prices.hundredths_for(room.guests) } else { 0 }
}

// This looks at the room's guests and plan alone, so no offer can change it.
pub spec fn is_for_meals(room: Room, meals: Charge?) -> Bool {
  plan = room.meal_plan else return meals is none
  meals is some(charge)
    and charge.name == plan.name
    and charge.amount == room.guests.sum(guest => plan.prices.at(guest.age))
    and charge.due == (plan.due else room.due)
}

// `room` is what's left of the room charge after the offer.
pub fn for_service(service: Service?, room: Charge, meals: Charge?) -> Charge? {
  claim if money.fits(room.amount.units + (meals?.amount else 0).units) { succeeds }
  claim if succeeds { is_for_service(service, room, meals, result) }

  terms = try service
  amount = money.percent_of(money.add(room.amount, meals?.amount else 0), terms.percent)
  Charge { name: "Service", amount, due: terms.due else room.due }
}

pub spec fn is_for_service(
  service: Service?,
  room: Charge,
  meals: Charge?,
  charged: Charge?,
) -> Bool {
  terms = service else return charged is none
  charged is some(charge)
    and money.is_percent_of(
      charge.amount,
      room.amount.units + (meals?.amount else 0).units,
      terms.percent,
    )
    and charge.due == (terms.due else room.due)
}

// `night` counts from 0, and `room_charge` is what's left after the offer.
pub fn for_tax(tax: Tax, guests: [Guest], night: Int, room_charge: Money) -> Charge {
  claim if money.fits(tax_ceiling(tax, guests, room_charge.units)) { succeeds }
  claim if succeeds { is_for_tax(tax, guests, night, room_charge, result) }

  amount: Money = match tax.levy {
    _ if has_stopped(tax, night) => 0
    :per_person(prices) => prices.total_for(guests)
    :percent_of_room(percent) => money.percent_of(room_charge, percent)
  }

  Charge { name: tax.name, amount, due: tax.due }
}

pub fn has_stopped(tax: Tax, night: Int) -> Bool {
  tax.max_nights is some(taxed_nights) and night >= taxed_nights
}

// The most that a tax can come to for one night, in hundredths. A percentage is at most 100.
pub spec fn tax_ceiling(tax: Tax, guests: [Guest], room_charge: Int) -> Int {
  match tax.levy {
    :per_person(prices) => prices.hundredths_for(guests)
    :percent_of_room(_) => room_charge
  }
}

// A per-person tax doesn't look at the room charge, so no offer can change it.
pub spec fn is_for_tax(
  tax: Tax,
  guests: [Guest],
  night: Int,
  room_charge: Money,
  charge: Charge,
) -> Bool {
  if charge.name != tax.name or charge.due != tax.due { return false }
  if tax.max_nights is some(limit) and night + 1 > limit { return charge.amount == 0 }

  match tax.levy {
    :per_person(prices) => charge.amount == guests.sum(guest => prices.at(guest.age))
    :percent_of_room(percent) => money.is_percent_of(charge.amount, room_charge.units, percent)
  }
}
