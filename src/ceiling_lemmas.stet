// Steps in the proof that a sound booking is quoted. Each part of a quote is within its share of
// the ceiling, and a realistic booking's ceiling fits in Money.
part of quote

proof fn taxes_are_within_ceiling(
  booking: Booking,
  room: Room,
  guests: [Guest],
  rate: Money,
  room_charge: Money,
) {
  require room_charge.units <= room_charge_ceiling(room, guests, rate)

  claim every tax in booking.visitor_taxes {
    charges.tax_ceiling(tax, guests, room_charge.units)
      <= night_ceiling(booking, room, guests, rate)
  }
}

proof fn charges_are_within_ceiling(
  booking: Booking,
  room: Room,
  present: Occupancy,
  day: Int,
  rate: Money,
  room_charge: Charge,
  service: Charge?,
  taxes: [Charge],
) {
  spec guests = guests_of(present.occupants)

  require room_charge.amount.units <= room_charge_ceiling(room, guests, rate)
  require charges.is_for_meals(room, guests, present.meals)
  require charges.is_for_service(booking.service, room_charge, present.meals, service)
  require taxes.size == booking.visitor_taxes.size
  require every at, tax in booking.visitor_taxes {
    charges.is_for_tax(tax, present.occupants, day, room_charge.amount, taxes[at])
  }

  claim ([room_charge] + listed(present.meals) + listed(service) + taxes).sum(
    charge => charge.amount.units
  ) <= night_ceiling(booking, room, guests, rate)

  most = room_charge_ceiling(room, guests, rate)

  prove taxes.sum(tax => tax.amount.units)
    <= booking.visitor_taxes.sum(tax => charges.tax_ceiling(tax, guests, most))
}

proof fn nights_are_within_ceiling(booking: Booking, room: Room) {
  claim every index in 0..room.nightly_rates.size {
    ceiling_at(booking, room, index) <= room_ceiling(booking, room)
  }

  spec span = booking.span_of(room)
  claim if money.fits(room_ceiling(booking, room))
      and room.nightly_rates.size == span.night_count() {
    every day in span.arrival..span.departure {
      occupancy.can_add_up(room, guests_of(booking.occupants_on(room, day)))
    }
  }

  prove every day in span.arrival..span.departure {
    if money.fits(room_ceiling(booking, room)) and room.nightly_rates.size == span.night_count() {
      occupancy.can_add_up(room, guests_of(booking.occupants_on(room, day)))
    }
  } by {
    night_is_part_of_room(booking, room, day - span.arrival)
  }
}

proof fn night_is_part_of_room(booking: Booking, room: Room, index: Int) {
  require 0 <= index < room.nightly_rates.size

  spec guests = guests_at(booking, room, index)
  claim room_charge_ceiling(room, guests, room.nightly_rates[index])
      + charges.meals_cost(room, guests)
    <= ceiling_at(booking, room, index)
    <= room_ceiling(booking, room)

  prove range_list(0, room.nightly_rates.size)[index] == index
}

proof fn room_charges_are_within_ceiling(
  booking: Booking,
  room: Room,
  occupancies: [Frozen<Occupancy>],
) {
  require occupancy.are_for(occupancies, booking, room)
    and occupancies.size == room.nightly_rates.size

  claim every index, rate in room.nightly_rates {
    rate.units + occupancies[index].extra_charges.units <= room_ceiling(booking, room)
  } by {
    occupancy.extras_are_at_most_full_price(
      room,
      guests_at(booking, room, index),
      occupancies[index].places,
    )
  }
}

proof fn room_total_is_within_ceiling(booking: Booking, room: Room, nights: [Night]) {
  require nights.size == room.nightly_rates.size
  require every at, night in nights { night.payment.total.units <= ceiling_at(booking, room, at) }

  claim nights.map(night => night.payment).sum(part => part.total.units)
    <= room_ceiling(booking, room)
}

proof fn total_is_within_ceiling(booking: Booking, rooms: [RoomQuote]) {
  require rooms.size == booking.rooms.size
  require every at, room in booking.rooms {
    rooms[at].payment.total.units <= room_ceiling(booking, room)
  }

  claim rooms.map(room => room.payment).sum(part => part.total.units) <= stay_ceiling(booking)
}

// A night has at most 14 charges of about 10^11 hundredths, and there are 1,000 nights in each of
// 1,000 rooms. The bounds are rounded up from that.
proof fn realistic_ceiling_fits(booking: Booking) {
  require is_realistic(booking)

  claim money.fits(stay_ceiling(booking))

  prove every room in booking.rooms { room_ceiling(booking, room) <= 2_000_000_000_000_000 } by {
    prove every index, rate in room.nightly_rates {
      ceiling_at(booking, room, index) <= 2_000_000_000_000
    } by {
      realistic_night(booking, room, guests_at(booking, room, index), rate)
    }
  }

  sum_bounds(booking.rooms, room => room_ceiling(booking, room), 0, 2_000_000_000_000_000)
}

proof fn realistic_night(booking: Booking, room: Room, guests: [Guest], rate: Money) {
  require is_realistic(booking) and is_realistic_room(room) and rate <= realistic_price
  require guests.size <= room.guests.size

  claim night_ceiling(booking, room, guests, rate) <= 2_000_000_000_000

  room_charge = room_charge_ceiling(room, guests, rate)

  sum_bounds(
    booking.visitor_taxes,
    tax => charges.tax_ceiling(tax, guests, room_charge),
    0,
    100_100_000_000,
  )
}
