// What's charged for a night beside the room itself.
import ./booking { Room }
import ./money { Charge }

pub fn for_meals(room: Room) -> Charge? {
  claim if succeeds { is_for_meals(room, result) }

  plan = try room.meal_plan
  Charge { name: plan.name, amount: plan.prices.total_for(room.guests), due: plan.due }
}

// This looks at the room's guests and plan alone, so no offer can change it.
pub spec fn is_for_meals(room: Room, meals: Charge?) -> Bool {
  plan = room.meal_plan else return meals is none
  meals is some(charge)
    and charge.amount == room.guests.sum(guest => plan.prices.at(guest.age))
    and charge.due == plan.due
}
