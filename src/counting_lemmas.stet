// Steps in the proofs of who's counted on each night. Callers don't need these.
part of quote

proof fn lists_the_party(quote: Quote, booking: Booking, day: Int) {
  require booking.is_sound() and quote.is_for(booking)

  claim is_permutation(quote.guests_on(day), booking.party_on(day))

  quoted = quote.rooms.map(room => room.guests_on(day))
  booked = booking.rooms.map(room => guests_of(booking.occupants_on(room, day)))
  prove every at, room in booking.rooms { is_permutation(quoted[at], booked[at]) } by {
    lists_the_room(quote.rooms[at], booking, room, day)
  }

  permutation_flat_map(quoted, booked, guests => guests)
  flat_map_same(quoted, guests => guests, quote.rooms, room => room.guests_on(day))
  flat_map_same(
    booked,
    guests => guests,
    booking.rooms,
    room => guests_of(booking.occupants_on(room, day)),
  )
}

proof fn lists_the_room(priced: RoomQuote, booking: Booking, room: Room, day: Int) {
  require booking.is_occupied(room) and priced.is_for(booking, room)

  claim is_permutation(priced.guests_on(day), guests_of(booking.occupants_on(room, day)))

  finds_night(priced, booking, room, day)
}

// Those who are in the first `count` rooms are those of their spells that have the night.
proof fn rooms_hold_the_spells(booking: Booking, day: Int, count: Int) {
  require 0 <= count <= booking.rooms.size
  decreases count

  spec spells = booking.rooms[..count].flat_map(room => booking.spells_of(room))
  claim booking.rooms[..count].flat_map(room => guests_of(booking.occupants_on(room, day)))
    == spells.filter(spell => spell.nights.includes(day)).map(spell => spell.as_guest())

  if count > 0 {
    rooms_hold_the_spells(booking, day, count - 1)
    party.present_guests(booking.spells_of(booking.rooms[count - 1]), booking.spells(), day)
  }
}

proof fn counts_the_spells(quote: Quote, booking: Booking, person: Text, day: Int) {
  require booking.is_sound() and quote.is_for(booking)

  claim quote.guests_on(day).count(guest => person_named(guest.name) == person)
    == Int(party.is_staying(booking.spells(), person, day))

  spells = booking.spells()
  lists_the_party(quote, booking, day)
  rooms_hold_the_spells(booking, day, booking.rooms.size)
  spells_are_sound(booking)
  party.has_one_spell_a_night(spells, person, day)
  counts_by_name(spells, person, day)
}

proof fn counts_by_name(spells: [Spell], person: Text, day: Int) {
  require every spell in spells { spell.person == person_named(spell.name) }
  decreases spells.size

  claim spells
      .filter(spell => spell.nights.includes(day))
      .map(spell => spell.as_guest())
      .count(guest => person_named(guest.name) == person)
    == spells.count(spell => spell.person == person and spell.nights.includes(day))

  if spells.size > 0 { counts_by_name(spells[..spells.size - 1], person, day) }
}

proof fn spells_are_sound(booking: Booking) {
  require booking.is_sound()

  claim every spell in booking.spells() {
    spell.person == person_named(spell.name) and spell.nights.fits_in(booking.span())
  }

  prove every room in booking.rooms {
    every spell in booking.spells_of(room) {
      spell.person == person_named(spell.name) and spell.nights.fits_in(booking.span())
    }
  }
}
