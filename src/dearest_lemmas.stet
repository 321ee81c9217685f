// Steps in the proofs of what `dearest_first` can change. Callers don't need these.
part of quote

proof fn keeps_the_occupants(off: Booking, on: Booking, changed: Int, at: Size) {
  require turns_dearest_first_on(off, on, changed) and at < off.rooms.size

  claim on.occupants_of(on.rooms[at]) == off.occupants_of(off.rooms[at])

  flat_map_same(off.rooms, room => off.spells_of(room), on.rooms, room => on.spells_of(room))
  prove on.occupants_of(on.rooms[at]) == off.occupants_of(off.rooms[at]) by {
    unfold on.occupants_of(on.rooms[at])
    unfold off.occupants_of(off.rooms[at])
  }
}

proof fn night_is_no_dearer(
  off: Booking,
  on: Booking,
  before: Quote,
  after: Quote,
  room: Size,
  night: Size,
) {
  require turns_dearest_first_on(off, on, room) and before.is_for(off) and after.is_for(on)
  require night < off.span_of(off.rooms[room]).night_count()

  claim after.rooms[room].nights[night].before_offer
    <= before.rooms[room].nights[night].before_offer

  keeps_the_occupants(off, on, room, room)
  prove before.rooms[room].nights[night].is_for(off, off.rooms[room], night)
  prove after.rooms[room].nights[night].is_for(on, on.rooms[room], night)
  occupancy.dearest_first_is_cheapest(
    on.rooms[room],
    off.rooms[room],
    guests_at(off, off.rooms[room], night),
    after.rooms[room].nights[night].places,
    before.rooms[room].nights[night].places,
  )
}
