// Prices a booking, room by room and night by night. `Quote.of` is the library's entry point.
import json { Json }
import time { Date }
import ./booking { Booking, Room }
import ./money { Charge, Money, Payment }
import ./occupancy { Place }

pub data Quote is Json { rooms: List<RoomQuote>, payment: Payment }

pub data RoomQuote is Json { name: Text, nights: List<Night>, payment: Payment }

// One night in one room.
pub data Night is Json {
  date: Date,
  rate: Money,
  places: List<Place>,
  room: Charge,  // The rate and the extra-guest charges.
  payment: Payment,
}

// Everything that's paid for this night.
pub fn Night.charges(self) -> List<Charge> { [@room] }

pub fn Quote.of(booking: Booking) -> Quote {
  booking.validate()

  rooms = booking.rooms.map(room => price_room(booking, room))
  Quote { rooms, payment: Payment.sum_of(rooms.map(room => room.payment)) }
}

fn price_room(booking: Booking, room: Room) -> RoomQuote {
  places = occupancy.assign_places(room)
  extra_charges = money.sum(places.map(place => place.extra_charge))

  var nights = List<Night>()
  for index, rate in room.nightly_rates {
    date = booking.arrival.plus_days(index) else panic("each night is before the departure")
    charge = Charge { name: "Room", amount: money.add(rate, extra_charges), due: room.due }
    nights.push(Night { date, rate, places, room: charge, payment: Payment.of([charge]) })
  }

  RoomQuote { name: room.name, nights, payment: Payment.sum_of(nights.map(night => night.payment)) }
}
