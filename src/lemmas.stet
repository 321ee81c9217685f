// Steps in the proofs of promises.stet. Callers don't need these.
part of quote

proof fn room_is_part_of_stay(booking: Booking, at: Size) {
  require at < booking.rooms.size

  claim room_ceiling(booking, booking.rooms[at]) <= stay_ceiling(booking)
  claim every spell in booking.spells_of(booking.rooms[at]) { booking.spells().has(spell) }
}

// What the promise about a whole quote says of one night's meals and taxes.
proof fn covers_night(quote: Quote, booking: Booking, room: Size, night: Size) {
  require quote.is_for(booking) and room < booking.rooms.size
  require night < booking.span_of(booking.rooms[room]).night_count()

  spec booked = booking.rooms[room]
  spec day = booking.night_of(booked, night)
  spec occupants = booking.occupants_on(booked, day)
  claim room < quote.rooms.size and night < quote.rooms[room].nights.size
  claim charges.is_for_meals(booked, guests_of(occupants), quote.rooms[room].nights[night].meals)
  claim quote.rooms[room].nights[night].taxes.size == booking.visitor_taxes.size
  claim every at, tax in booking.visitor_taxes {
    priced = quote.rooms[room].nights[night]
    charges.is_for_tax(tax, occupants, day, priced.room.amount, priced.taxes[at])
  }
}

// What's charged for the first `count` nights is what the offers were compared by.
proof fn nights_add_up(
  booking: Booking,
  room: Room,
  full: [RoomCharge],
  discounts: [Money?],
  nights: [Night],
  count: Int,
) {
  require 0 <= count <= nights.size and nights.size == full.size == discounts.size
  require every at, night in nights {
    night.is_for(booking, room, at)
      and night.before_offer == full[at].amount
      and night.discount == discounts[at]
  }

  decreases count

  claim nights[..count].sum(night => night.payment.total.units)
    == choice.cost_of(booking, room, full, discounts, count)
      + choice.personal_taxes(booking, room, count)

  if count > 0 {
    nights_add_up(booking, room, full, discounts, nights, count - 1)
    night_adds_up(booking, room, count - 1, nights[count - 1])
  }
}

proof fn night_adds_up(booking: Booking, room: Room, index: Int, night: Night) {
  require night.is_for(booking, room, index)

  spec left = night.room.amount.units
  spec day = booking.night_of(room, index)
  spec occupants = booking.occupants_on(room, day)
  claim night.payment.total.units
    == choice.night_cost_of(booking, room, occupants, day, left)
      + booking.visitor_taxes.sum(tax => choice.personal_tax(tax, occupants, day))

  prove every at, tax in booking.visitor_taxes {
    night.taxes[at].amount.units
      == choice.room_tax(tax, occupants, day, left) + choice.personal_tax(tax, occupants, day)
  }

  prove night.taxes.sum(tax => tax.amount.units) == booking.visitor_taxes.sum(
    tax => choice.room_tax(tax, occupants, day, left) + choice.personal_tax(tax, occupants, day)
  )
}

spec fn has_offers_of(more: Booking, fewer: Booking) -> Bool {
  identical(more, Booking { ..fewer, offers: more.offers }) and every offer in fewer.offers {
    any kept in more.offers { identical(kept, offer) }
  }
}

proof fn stay_is_no_dearer(fewer: Booking, more: Booking, before: Quote, after: Quote) {
  require has_offers_of(more, fewer) and before.is_for(fewer) and after.is_for(more)

  claim every at in 0..fewer.rooms.size {
    after.rooms[at].payment.total <= before.rooms[at].payment.total
  }

  claim after.payment.total <= before.payment.total

  prove every at in 0..fewer.rooms.size {
    after.rooms[at].payment.total <= before.rooms[at].payment.total
  } by {
    room_is_no_dearer(fewer, more, fewer.rooms[at], before.rooms[at], after.rooms[at])
  }
}

// Whichever offer the room had before, or none, it could still have had.
proof fn room_is_no_dearer(
  fewer: Booking,
  more: Booking,
  room: Room,
  before: RoomQuote,
  after: RoomQuote,
) {
  require has_offers_of(more, fewer) and before.is_for(fewer, room) and after.is_for(more, room)

  claim after.payment.total <= before.payment.total

  full = before.full_charges()
  prove every at, night in after.nights {
    night.date == before.nights[at].date and night.before_offer == before.nights[at].before_offer
  }

  prove every offer in fewer.offers {
    choice.total_with(offer, fewer, room, full) == choice.total_with(offer, more, room, full)
  }
}

// A night has at most 14 charges of about 10^11 hundredths, and there are 1,000 nights in each of
// 1,000 rooms. The bounds are rounded up from that.
proof fn realistic_ceiling_fits(booking: Booking) {
  require is_realistic(booking)

  claim money.fits(stay_ceiling(booking))

  prove every room in booking.rooms { room_ceiling(booking, room) <= 2_000_000_000_000_000 } by {
    prove every index, rate in room.nightly_rates {
      ceiling_at(booking, room, index) <= 2_000_000_000_000
    } by {
      realistic_night(booking, room, guests_at(booking, room, index), rate)
    }
  }

  sum_bounds(booking.rooms, room => room_ceiling(booking, room), 0, 2_000_000_000_000_000)
}

proof fn realistic_night(booking: Booking, room: Room, guests: [Guest], rate: Money) {
  require is_realistic(booking) and is_realistic_room(room) and rate <= realistic_price
  require guests.size <= room.guests.size

  claim night_ceiling(booking, room, guests, rate) <= 2_000_000_000_000

  room_charge = room_charge_ceiling(room, guests, rate)

  sum_bounds(
    booking.visitor_taxes,
    tax => charges.tax_ceiling(tax, guests, room_charge),
    0,
    100_100_000_000,
  )
}
