// Steps in the proofs of what `dearest_first` can change. Callers don't need these.
part of quote

proof fn keeps_the_occupants(off: Booking, on: Booking, changed: Int, at: Size) {
  require turns_dearest_first_on(off, on, changed) and at < off.rooms.size

  claim on.occupants_of(on.rooms[at]) == off.occupants_of(off.rooms[at])

  flat_map_same(off.rooms, room => off.spells_of(room), on.rooms, room => on.spells_of(room))
}

proof fn night_is_no_dearer(
  off: Booking,
  on: Booking,
  before: Quote,
  after: Quote,
  room: Size,
  night: Size,
) {
  require turns_dearest_first_on(off, on, room) and before.is_for(off) and after.is_for(on)
  require night < off.span_of(off.rooms[room]).night_count()

  claim after.rooms[room].nights[night].before_offer
    <= before.rooms[room].nights[night].before_offer

  keeps_the_occupants(off, on, room, room)
  prove before.rooms[room].nights[night].is_for(off, off.rooms[room], night)
  prove after.rooms[room].nights[night].is_for(on, on.rooms[room], night)
  occupancy.dearest_first_is_cheapest(
    on.rooms[room],
    off.rooms[room],
    guests_at(off, off.rooms[room], night),
    after.rooms[room].nights[night].places,
    before.rooms[room].nights[night].places,
  )
}

// The bookings differ only in their rooms, and agree about who's in this one.
spec fn agree_on(a: Booking, b: Booking, room: Room) -> Bool {
  identical(b, Booking { ..a, rooms: b.rooms }) and a.occupants_of(room) == b.occupants_of(room)
}

proof fn room_is_the_same(a: Booking, b: Booking, room: Room, one: RoomQuote, other: RoomQuote) {
  require agree_on(a, b, room) and one.is_for(a, room) and other.is_for(b, room)

  claim one == other

  prove every at, night in one.nights {
    night.date == other.nights[at].date and night.before_offer == other.nights[at].before_offer
  }

  offer_is_the_same(a, b, room, one, other)
  prove every at, night in one.nights { night == other.nights[at] } by {
    night_is_the_same(a, b, room, at, night, other.nights[at])
  }
}

proof fn offer_is_the_same(a: Booking, b: Booking, room: Room, one: RoomQuote, other: RoomQuote) {
  require agree_on(a, b, room) and one.full_charges() == other.full_charges()
  require one.has_best_offer(a, room) and other.has_best_offer(b, room)

  claim one.offer == other.offer
  claim one.nights.map(night => night.discount) == other.nights.map(night => night.discount)

  full = one.full_charges()
  total_is_the_same(a, b, room, full, none)
  prove every offer in a.offers {
    choice.total_with(offer, a, room, full) == choice.total_with(offer, b, room, full)
  }
}

proof fn total_is_the_same(a: Booking, b: Booking, room: Room, full: [RoomCharge], offer: Offer?) {
  require agree_on(a, b, room)

  claim choice.total_with(offer, a, room, full) == choice.total_with(offer, b, room, full)
}

proof fn night_is_the_same(
  a: Booking,
  b: Booking,
  room: Room,
  index: Int,
  one: Night,
  other: Night,
) {
  require agree_on(a, b, room) and one.is_for(a, room, index) and other.is_for(b, room, index)
  require one.discount == other.discount

  claim one == other

  prove one.taxes == other.taxes
}
