// Steps in the proofs of who's counted on each night. Callers don't need these.
part of quote

proof fn lists_the_party(quote: Quote, booking: Booking, night: Int) {
  require booking.is_sound() and quote.is_for(booking)

  claim is_permutation(quote.guests_on(night), booking.party_on(night))

  quoted = quote.rooms.map(room => room.guests_on(night))
  booked = booking.rooms.map(room => guests_of(booking.occupants_on(room, night)))
  prove every at, room in booking.rooms { is_permutation(quoted[at], booked[at]) } by {
    lists_the_room(quote.rooms[at], booking, room, night)
  }

  permutation_flat_map(quoted, booked, guests => guests)
  flat_map_same(quoted, guests => guests, quote.rooms, room => room.guests_on(night))
  flat_map_same(
    booked,
    guests => guests,
    booking.rooms,
    room => guests_of(booking.occupants_on(room, night)),
  )
}

proof fn lists_the_room(priced: RoomQuote, booking: Booking, room: Room, night: Int) {
  require booking.is_occupied(room) and priced.is_for(booking, room)

  claim is_permutation(priced.guests_on(night), guests_of(booking.occupants_on(room, night)))

  finds_night(priced, booking, room, night)
}

// Those who are in the first `count` rooms are those of their spells that have the night.
proof fn rooms_hold_the_spells(booking: Booking, night: Int, count: Int) {
  require 0 <= count <= booking.rooms.size
  decreases count

  spec spells = booking.rooms[..count].flat_map(room => booking.spells_of(room))
  claim booking.rooms[..count].flat_map(room => guests_of(booking.occupants_on(room, night)))
    == spells.filter(spell => spell.nights.includes(night)).map(spell => spell.guest)

  if count > 0 {
    rooms_hold_the_spells(booking, night, count - 1)
    party.present_guests(booking.spells_of(booking.rooms[count - 1]), booking.spells(), night)
  }
}

proof fn counts_the_spells(quote: Quote, booking: Booking, person: Text, night: Int) {
  require booking.is_sound() and quote.is_for(booking)

  claim quote.guests_on(night).count(guest => person_named(guest.name) == person)
    == Int(party.is_staying(booking.spells(), person, night))

  spells = booking.spells()
  lists_the_party(quote, booking, night)
  rooms_hold_the_spells(booking, night, booking.rooms.size)
  spells_are_sound(booking)
  party.has_one_spell_a_night(spells, person, night)
  counts_by_name(spells, person, night)
}

proof fn counts_by_name(spells: [Spell], person: Text, night: Int) {
  require every spell in spells { spell.person == person_named(spell.guest.name) }
  decreases spells.size

  claim spells
      .filter(spell => spell.nights.includes(night))
      .map(spell => spell.guest)
      .count(guest => person_named(guest.name) == person)
    == spells.count(spell => spell.person == person and spell.nights.includes(night))

  if spells.size > 0 { counts_by_name(spells[..spells.size - 1], person, night) }
}

proof fn spells_are_sound(booking: Booking) {
  require booking.is_sound()

  claim every spell in booking.spells() {
    spell.person == person_named(spell.guest.name) and spell.nights.fits_in(booking.span())
  }

  prove every room in booking.rooms {
    every spell in booking.spells_of(room) {
      spell.person == person_named(spell.guest.name) and spell.nights.fits_in(booking.span())
    }
  }
}
