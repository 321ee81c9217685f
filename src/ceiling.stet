// The most that a booking could cost, in hundredths. That's its price if it had no offers and no
// included places, and service and every percentage tax were 100%. While that fits in Money, no sum
// on the way to the quote can overflow.
part of quote

pub spec fn stay_ceiling(booking: Booking) -> Int {
  booking.rooms.sum(room => room_ceiling(booking, room))
}

spec fn room_ceiling(booking: Booking, room: Room) -> Int {
  claim result >= 0

  room.nightly_rates.sum(rate => night_ceiling(booking, room, rate))
}

spec fn night_ceiling(booking: Booking, room: Room, rate: Money) -> Int {
  claim result >= rate.units + room.extra_guest.hundredths_for(room.guests)

  room_charge = rate.units + room.extra_guest.hundredths_for(room.guests)
  room_and_meals = room_charge + charges.meals_cost(room)
  service = room_and_meals
  taxes = booking.visitor_taxes.sum(tax => charges.tax_ceiling(tax, room.guests, room_charge))
  room_and_meals + service + taxes
}

// The rest are steps, which show that each part of a quote is within its share of the ceiling.

spec fn room_charge_ceiling(room: Room, rate: Money) -> Int {
  rate.units + room.extra_guest.hundredths_for(room.guests)
}

proof fn extras_are_within_ceiling(room: Room, places: [Place]) {
  require occupancy.are_places_for(room, places)

  claim places.sum(place => place.extra_charge.units)
    <= room.extra_guest.hundredths_for(room.guests)

  permutation_sum(
    places.map(place => place.guest),
    room.guests,
    guest => room.extra_guest.at(guest.age).units,
  )
}

proof fn taxes_are_within_ceiling(booking: Booking, room: Room, rate: Money, room_charge: Money) {
  require room_charge.units <= room_charge_ceiling(room, rate)

  claim every tax in booking.visitor_taxes {
    charges.tax_ceiling(tax, room.guests, room_charge.units) <= night_ceiling(booking, room, rate)
  }

  claim room_charge.units + charges.meals_cost(room) <= night_ceiling(booking, room, rate)
}

proof fn charges_are_within_ceiling(booking: Booking, room: Room, index: Int, night: Night) {
  require room.nightly_rates.get(index) == night.rate
  require night.room.amount.units <= room_charge_ceiling(room, night.rate)
  require charges.is_for_meals(room, night.meals)
  require charges.is_for_service(booking.service, night.room, night.meals, night.service)
  require night.taxes.size == booking.visitor_taxes.size
  require every at, tax in booking.visitor_taxes {
    charges.is_for_tax(tax, room.guests, index, night.room.amount, night.taxes[at])
  }

  claim ([night.room] + listed(night.meals) + listed(night.service) + night.taxes).sum(
    charge => charge.amount.units
  ) <= night_ceiling(booking, room, night.rate)

  most = room_charge_ceiling(room, night.rate)

  prove night.taxes.sum(tax => tax.amount.units)
    <= booking.visitor_taxes.sum(tax => charges.tax_ceiling(tax, room.guests, most))
}

proof fn nights_are_within_ceiling(booking: Booking, room: Room) {
  claim every rate in room.nightly_rates {
    room_charge_ceiling(room, rate)
      <= night_ceiling(booking, room, rate)
      <= room_ceiling(booking, room)
  }
}

proof fn room_total_is_within_ceiling(booking: Booking, room: Room, nights: [Night]) {
  require nights.size == room.nightly_rates.size
  require every at, night in nights {
    night.payment.total.units <= night_ceiling(booking, room, room.nightly_rates[at])
  }

  claim nights.map(night => night.payment).sum(part => part.total.units)
    <= room_ceiling(booking, room)
}

proof fn total_is_within_ceiling(booking: Booking, rooms: [RoomQuote]) {
  require rooms.size == booking.rooms.size
  require every at, room in booking.rooms {
    rooms[at].payment.total.units <= room_ceiling(booking, room)
  }

  claim rooms.map(room => room.payment).sum(part => part.total.units) <= stay_ceiling(booking)
}
