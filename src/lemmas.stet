// Steps in the proofs of promises.stet. Callers don't need these.
part of quote

// What the promise about a whole quote says of one night's meals and taxes.
proof fn covers_night(quote: Quote, booking: Booking, room: Size, night: Size) {
  require quote.is_for(booking) and room < booking.rooms.size and night < booking.night_count()

  spec booked = booking.rooms[room]
  claim room < quote.rooms.size and night < quote.rooms[room].nights.size
  claim charges.is_for_meals(booked, quote.rooms[room].nights[night].meals)
  claim quote.rooms[room].nights[night].taxes.size == booking.visitor_taxes.size
  claim every at, tax in booking.visitor_taxes {
    priced = quote.rooms[room].nights[night]
    charges.is_for_tax(tax, booked.guests, night, priced.room.amount, priced.taxes[at])
  }
}

proof fn lists_the_party(quote: Quote, booking: Booking, night: Size) {
  require quote.is_for(booking) and night < time.days_between(booking.arrival, booking.departure)

  claim is_permutation(quote.guests_on(night), booking.party())

  quoted = quote.rooms.map(room => room.guests_on(night))
  booked = booking.rooms.map(room => room.guests[..])
  permutation_flat_map(quoted, booked, guests => guests)
  flat_map_same(quoted, guests => guests, quote.rooms, room => room.guests_on(night))
  flat_map_same(booked, guests => guests, booking.rooms, room => room.guests)
}
