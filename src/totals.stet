// What a room would cost with any offer, in hundredths and with no upper limit. Only claims use
// this, and promises.stet ties it to the total that's charged.
part of choice

// The room's whole total with this offer, prepaid and on arrival together.
pub spec fn total_with(offer: Offer?, booking: Booking, room: Room, nights: [RoomCharge]) -> Int {
  discounts = offers.discounts_from(offer, room.name, nights)
  cost_of(booking, room, nights, discounts, nights.size)
    + personal_taxes(booking, room, nights.size)
}

// What the first `count` nights come to, apart from per-person taxes.
pub spec fn cost_of(
  booking: Booking,
  room: Room,
  nights: [RoomCharge],
  discounts: [Money?],
  count: Int,
) -> Int {
  decreases count
  claim result >= 0

  if count <= 0 or count > nights.size or count > discounts.size { return 0 }

  night = count - 1
  left = max(nights[night].amount.units - (discounts[night] else 0).units, 0)
  cost_of(booking, room, nights, discounts, night)
    + night_cost_of(booking, night, left, charges.meals_cost(room))
}

pub spec fn night_cost_of(booking: Booking, night: Int, left: Int, meals: Int) -> Int {
  claim if left >= 0 and meals >= 0 { result >= left + meals }

  service = if booking.service is some(terms) {
    money.share(left + meals, terms.percent)
  } else {
    0
  }

  left + meals + service + booking.visitor_taxes.sum(tax => room_tax(tax, night, left))
}

pub spec fn room_tax(tax: Tax, night: Int, left: Int) -> Int {
  claim if left >= 0 { result >= 0 }

  if is_taxed(tax, night) and tax.levy is :percent_of_room(percent) {
    money.share(left, percent)
  } else {
    0
  }
}

// The per-person taxes of the first `count` nights.
pub spec fn personal_taxes(booking: Booking, room: Room, count: Int) -> Int {
  decreases count
  claim result >= 0

  if count <= 0 { return 0 }

  personal_taxes(booking, room, count - 1)
    + booking.visitor_taxes.sum(tax => personal_tax(tax, room, count - 1))
}

pub spec fn personal_tax(tax: Tax, room: Room, night: Int) -> Int {
  claim result >= 0

  if is_taxed(tax, night) and tax.levy is :per_person(prices) {
    prices.hundredths_for(room.guests)
  } else {
    0
  }
}

spec fn is_taxed(tax: Tax, night: Int) -> Bool {
  if tax.max_nights is some(limit) { night + 1 <= limit } else { true }
}
