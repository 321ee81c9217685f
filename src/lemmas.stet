// Steps in the proofs of promises.stet. Callers don't need these.
part of quote

// What the promise about a whole quote says of one night's meals and taxes.
proof fn covers_night(quote: Quote, booking: Booking, room: Size, night: Size) {
  require quote.is_for(booking) and room < booking.rooms.size and night < booking.night_count()

  spec booked = booking.rooms[room]
  claim room < quote.rooms.size and night < quote.rooms[room].nights.size
  claim charges.is_for_meals(booked, quote.rooms[room].nights[night].meals)
  claim quote.rooms[room].nights[night].taxes.size == booking.visitor_taxes.size
  claim every at, tax in booking.visitor_taxes {
    priced = quote.rooms[room].nights[night]
    charges.is_for_tax(tax, booked.guests, night, priced.room.amount, priced.taxes[at])
  }
}

proof fn lists_the_party(quote: Quote, booking: Booking, night: Size) {
  require quote.is_for(booking) and night < time.days_between(booking.arrival, booking.departure)

  claim is_permutation(quote.guests_on(night), booking.party())

  quoted = quote.rooms.map(room => room.guests_on(night))
  booked = booking.rooms.map(room => room.guests[..])
  permutation_flat_map(quoted, booked, guests => guests)
  flat_map_same(quoted, guests => guests, quote.rooms, room => room.guests_on(night))
  flat_map_same(booked, guests => guests, booking.rooms, room => room.guests)
}

// A night has at most 14 charges of about 10^11 hundredths, and there are 1,000 nights in each of
// 1,000 rooms. The bounds are rounded up from that.
proof fn realistic_ceiling_fits(booking: Booking) {
  require is_realistic(booking)

  claim money.fits(stay_ceiling(booking))

  prove every room in booking.rooms { room_ceiling(booking, room) <= 2_000_000_000_000_000 } by {
    prove every rate in room.nightly_rates {
      night_ceiling(booking, room, rate) <= 2_000_000_000_000
    } by {
      realistic_night(booking, room, rate)
    }
  }

  sum_bounds(booking.rooms, room => room_ceiling(booking, room), 0, 2_000_000_000_000_000)
}

proof fn realistic_night(booking: Booking, room: Room, rate: Money) {
  require is_realistic(booking) and is_realistic_room(room) and rate <= realistic_price

  claim night_ceiling(booking, room, rate) <= 2_000_000_000_000

  realistic_prices(room.extra_guest, room.guests)
}

proof fn realistic_prices(prices: AgePrices, guests: [Guest]) {
  require are_realistic(prices)

  claim prices.hundredths_for(guests) <= guests.size * realistic_price.units
}
