// The most that a booking could cost, in hundredths. That's its price if it had no offers and no
// included places, and service and every percentage tax were 100%. While that fits in Money, no sum
// on the way to the quote can overflow. ceiling_lemmas.stet has the steps that show it.
part of quote

pub spec fn stay_ceiling(booking: Booking) -> Int {
  booking.rooms.sum(room => room_ceiling(booking, room))
}

spec fn room_ceiling(booking: Booking, room: Room) -> Int {
  claim result >= 0

  range_list(0, room.nightly_rates.size).sum(index => ceiling_at(booking, room, index))
}

spec fn ceiling_at(booking: Booking, room: Room, index: Int) -> Int {
  claim result >= 0

  night_ceiling(
    booking,
    room,
    guests_at(booking, room, index),
    room.nightly_rates.get(index) else 0,
  )
}

spec fn night_ceiling(booking: Booking, room: Room, guests: [Guest], rate: Money) -> Int {
  claim result >= room_charge_ceiling(room, guests, rate) + charges.meals_cost(room, guests)

  room_charge = room_charge_ceiling(room, guests, rate)
  room_and_meals = room_charge + charges.meals_cost(room, guests)
  service = room_and_meals
  taxes = booking.visitor_taxes.sum(tax => charges.tax_ceiling(tax, guests, room_charge))
  room_and_meals + service + taxes
}

spec fn room_charge_ceiling(room: Room, guests: [Guest], rate: Money) -> Int {
  rate.units + room.extra_guest.hundredths_for(guests)
}

spec fn guests_at(booking: Booking, room: Room, index: Int) -> [Guest] {
  guests_of(booking.occupants_on(room, booking.day_of(room, index)))
}
