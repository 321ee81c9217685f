// Steps in the proofs that a room gets its best offer, and that more offers never raise a total.
part of quote

// What's charged for the first `count` nights is what the offers were compared by.
proof fn nights_add_up(
  booking: Booking,
  room: Room,
  full_charges: [RoomCharge],
  discounts: [Money?],
  nights: [Night],
  count: Int,
) {
  require 0 <= count <= nights.size and nights.size == full_charges.size == discounts.size
  require every at, night in nights {
    night.is_for(booking, room, at)
      and night.before_offer == full_charges[at].amount
      and night.discount == discounts[at]
  }

  decreases count

  claim nights[..count].sum(night => night.payment.total.units)
    == choice.cost_of(booking, room, full_charges, discounts, count)
      + choice.personal_taxes(booking, room, count)

  if count > 0 {
    nights_add_up(booking, room, full_charges, discounts, nights, count - 1)
    night_adds_up(booking, room, count - 1, nights[count - 1])
  }
}

proof fn night_adds_up(booking: Booking, room: Room, index: Int, night: Night) {
  require night.is_for(booking, room, index)

  spec left = night.room.amount.units
  spec day = booking.day_of(room, index)
  spec occupants = booking.occupants_on(room, day)
  claim night.payment.total.units
    == choice.night_cost_of(booking, room, occupants, day, left)
      + booking.visitor_taxes.sum(tax => choice.personal_tax(tax, occupants, day))

  prove every at, tax in booking.visitor_taxes {
    night.taxes[at].amount.units
      == choice.room_tax(tax, occupants, day, left) + choice.personal_tax(tax, occupants, day)
  }

  prove night.taxes.sum(tax => tax.amount.units) == booking.visitor_taxes.sum(
    tax => choice.room_tax(tax, occupants, day, left) + choice.personal_tax(tax, occupants, day)
  )
}

spec fn has_offers_of(more: Booking, fewer: Booking) -> Bool {
  identical(more, Booking { ..fewer, offers: more.offers }) and every offer in fewer.offers {
    any kept in more.offers { identical(kept, offer) }
  }
}

proof fn stay_is_no_dearer(fewer: Booking, more: Booking, before: Quote, after: Quote) {
  require has_offers_of(more, fewer) and before.is_for(fewer) and after.is_for(more)

  claim every at in 0..fewer.rooms.size {
    after.rooms[at].payment.total <= before.rooms[at].payment.total
  }

  claim after.payment.total <= before.payment.total

  prove every at in 0..fewer.rooms.size {
    after.rooms[at].payment.total <= before.rooms[at].payment.total
  } by {
    room_is_no_dearer(fewer, more, fewer.rooms[at], before.rooms[at], after.rooms[at])
  }
}

// Whichever offer the room had before, or none, it could still have had.
proof fn room_is_no_dearer(
  fewer: Booking,
  more: Booking,
  room: Room,
  before: RoomQuote,
  after: RoomQuote,
) {
  require has_offers_of(more, fewer) and before.is_for(fewer, room) and after.is_for(more, room)

  claim after.payment.total <= before.payment.total

  full_charges = before.full_charges()
  prove every at, night in after.nights {
    night.date == before.nights[at].date and night.before_offer == before.nights[at].before_offer
  }

  prove every offer in fewer.offers {
    choice.total_with(offer, fewer, room, full_charges)
      == choice.total_with(offer, more, room, full_charges)
  }
}
