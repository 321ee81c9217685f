// What's charged for a night beside the room itself.
import ./booking { Room, Service }
import ./money { Charge, Money }

pub fn for_meals(room: Room) -> Charge? {
  claim if succeeds { is_for_meals(room, result) }

  plan = try room.meal_plan
  Charge { name: plan.name, amount: plan.prices.total_for(room.guests), due: plan.due }
}

// This looks at the room's guests and plan alone, so no offer can change it.
pub spec fn is_for_meals(room: Room, meals: Charge?) -> Bool {
  plan = room.meal_plan else return meals is none
  meals is some(charge)
    and charge.amount == room.guests.sum(guest => plan.prices.at(guest.age))
    and charge.due == plan.due
}

// `room_charge` is what's left after the offer.
pub fn for_service(service: Service?, room_charge: Money, meals: Charge?) -> Charge? {
  claim if succeeds { is_for_service(service, room_charge, meals, result) }

  terms = try service
  amount = money.percent_of(money.add(room_charge, meals?.amount else 0), terms.percent)
  Charge { name: "Service", amount, due: terms.due }
}

pub spec fn is_for_service(
  service: Service?,
  room_charge: Money,
  meals: Charge?,
  charged: Charge?,
) -> Bool {
  terms = service else return charged is none
  charged is some(charge)
    and money.is_percent_of(
      charge.amount,
      room_charge.units + (meals?.amount else 0).units,
      terms.percent,
    )
    and charge.due == terms.due
}
