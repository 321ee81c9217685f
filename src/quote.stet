// Prices a booking, room by room and night by night. `Quote.of` is the library's entry point.
import json { Json }
import time { Date }
import ./booking { Booking, Room }
import ./money { Charge, Payment }

pub data Quote is Json { rooms: List<RoomQuote>, payment: Payment }

pub data RoomQuote is Json { name: Text, nights: List<Night>, payment: Payment }

// One night in one room.
pub data Night is Json { date: Date, room: Charge, payment: Payment }

// Everything that's paid for this night.
pub fn Night.charges(self) -> List<Charge> { [@room] }

pub fn Quote.of(booking: Booking) -> Quote {
  booking.validate()

  rooms = booking.rooms.map(room => price_room(booking, room))
  Quote { rooms, payment: Payment.sum_of(rooms.map(room => room.payment)) }
}

fn price_room(booking: Booking, room: Room) -> RoomQuote {
  var nights = List<Night>()
  for index, rate in room.nightly_rates {
    date = booking.arrival.plus_days(index) else panic("each night is before the departure")
    charge = Charge { name: "Room", amount: rate, due: room.due }
    nights.push(Night { date, room: charge, payment: Payment.of([charge]) })
  }

  RoomQuote { name: room.name, nights, payment: Payment.sum_of(nights.map(night => night.payment)) }
}
