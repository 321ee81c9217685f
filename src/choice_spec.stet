// What a room would cost with any offer, in hundredths and with no upper limit. Only claims use
// this, and promises.stet ties it to the total that's charged.
part of choice

// The room's whole total with this offer, prepaid and on arrival together.
pub spec fn total_with(
  offer: Offer?,
  booking: Booking,
  room: Room,
  full_charges: [RoomCharge],
) -> Int {
  discounts = offers.discounts_from(offer, room.name, full_charges)
  cost_of(booking, room, full_charges, discounts, full_charges.size)
    + personal_taxes(booking, room, full_charges.size)
}

// What the first `count` nights come to, apart from per-person taxes.
pub spec fn cost_of(
  booking: Booking,
  room: Room,
  full_charges: [RoomCharge],
  discounts: [Money?],
  count: Int,
) -> Int {
  decreases count
  claim result >= 0

  if count <= 0 or count > full_charges.size or count > discounts.size { return 0 }

  index = count - 1
  day = booking.day_of(room, index)
  left = max(full_charges[index].amount.units - (discounts[index] else 0).units, 0)
  cost_of(booking, room, full_charges, discounts, index)
    + night_cost_of(booking, room, booking.occupants_on(room, day), day, left)
}

pub spec fn night_cost_of(
  booking: Booking,
  room: Room,
  occupants: [Occupant],
  day: Int,
  left: Int,
) -> Int {
  claim if left >= 0 {
    result >= left + charges.meals_cost(room, guests_of(occupants))
  }

  meals = charges.meals_cost(room, guests_of(occupants))
  service = if booking.service is some(terms) {
    money.share(left + meals, terms.percent)
  } else {
    0
  }

  left + meals + service + booking.visitor_taxes.sum(tax => room_tax(tax, occupants, day, left))
}

pub spec fn room_tax(tax: Tax, occupants: [Occupant], day: Int, left: Int) -> Int {
  claim if left >= 0 { result >= 0 }

  is_taxed = occupants.any(each => charges.is_within(each, tax, day))
  if is_taxed and tax.levy is :percent_of_room(percent) { money.share(left, percent) } else { 0 }
}

// The per-person taxes of the first `count` nights.
pub spec fn personal_taxes(booking: Booking, room: Room, count: Int) -> Int {
  decreases count
  claim result >= 0

  if count <= 0 { return 0 }

  day = booking.day_of(room, count - 1)
  occupants = booking.occupants_on(room, day)
  personal_taxes(booking, room, count - 1)
    + booking.visitor_taxes.sum(tax => personal_tax(tax, occupants, day))
}

pub spec fn personal_tax(tax: Tax, occupants: [Occupant], day: Int) -> Int {
  claim result >= 0

  occupants.sum(each => charges.owed_by(each, tax, day))
}
