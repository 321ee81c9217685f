// What `Quote.of` is proved to return. This ties each module's own rule to the booking that came in
// and the quote that goes out, so that no step can be skipped or given the wrong amount.
part of quote

pub spec fn Quote.is_for(self, booking: Booking) -> Bool {
  @rooms.size == booking.rooms.size
    and @payment.is_sum_of(@rooms.map(room => room.payment))
    and every at, room in booking.rooms { @rooms[at].is_for(booking, room) }
}

pub spec fn RoomQuote.is_for(self, booking: Booking, room: Room) -> Bool {
  @name == room.name
    and @nights.size == booking.night_count()
    and @payment.is_sum_of(@nights.map(night => night.payment))
    and @has_best_offer(booking.offers)
    and every index, night in @nights { night.is_for(booking, room, index) }
}

pub spec fn RoomQuote.has_best_offer(self, on_offer: [Offer]) -> Bool {
  full = @nights.map(night => RoomCharge { date: night.date, amount: night.before_offer })
  discounts = @nights.map(night => night.discount)

  match @offer {
    none => offers.is_best(none, on_offer, @name, full) and discounts.all(each => each is none)
    some(name) => offers.is_applied(name, on_offer, @name, full, discounts)
  }
}

pub spec fn Night.is_for(self, booking: Booking, room: Room, index: Int) -> Bool {
  time.days_between(booking.arrival, @date) == index
    and room.nightly_rates.get(index) == @rate
    and occupancy.are_places_for(room, @places)
    and @before_offer == @rate + @places.sum(place => place.extra_charge)
    and @room.amount == @before_offer - (@discount else 0)
    and @room.due == room.due
    and charges.is_for_meals(room, @meals)
    and charges.is_for_service(booking.service, @room, @meals, @service)
    and @is_paid_in_full()
    and @taxes.size == booking.visitor_taxes.size
    and every at, tax in booking.visitor_taxes {
      charges.is_for_tax(tax, room.guests, index, @room.amount, @taxes[at])
    }
}

pub spec fn Night.is_paid_in_full(self) -> Bool {
  @payment.pays_for([@room] + listed(@meals) + listed(@service) + @taxes)
}

spec fn listed(charge: Charge?) -> [Charge] {
  if charge is some(present) { [present] } else { [] }
}
