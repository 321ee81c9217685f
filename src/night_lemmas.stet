// Steps that go from what's promised of a whole quote to one of its nights, for several proofs.
part of quote

// What the promise about a whole quote says of one night's meals and taxes.
proof fn covers_night(quote: Quote, booking: Booking, room: Size, index: Size) {
  require quote.is_for(booking) and room < booking.rooms.size
  require index < booking.span_of(booking.rooms[room]).night_count()

  spec booked = booking.rooms[room]
  spec day = booking.day_of(booked, index)
  spec occupants = booking.occupants_on(booked, day)
  claim room < quote.rooms.size and index < quote.rooms[room].nights.size
  claim charges.is_for_meals(booked, guests_of(occupants), quote.rooms[room].nights[index].meals)
  claim quote.rooms[room].nights[index].taxes.size == booking.visitor_taxes.size
  claim every at, tax in booking.visitor_taxes {
    priced = quote.rooms[room].nights[index]
    charges.is_for_tax(tax, occupants, day, priced.room.amount, priced.taxes[at])
  }
}

// A room's quote has an entry for each of its own nights, and nobody's in it on any other.
proof fn finds_night(priced: RoomQuote, booking: Booking, room: Room, day: Int) {
  require booking.is_occupied(room) and priced.is_for(booking, room)

  spec span = booking.span_of(room)
  claim if span.includes(day) {
    priced.on(day) is some(found) and found.is_for(booking, room, day - span.arrival)
  } else {
    priced.on(day) is none and booking.occupants_on(room, day).size == 0
  }

  if span.includes(day) {
    prove priced.nights[day - span.arrival].date.day_number() == day
  }
}
