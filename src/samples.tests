// Small bookings for the tests to start from.
import time { Date }
import ./booking { Booking, Room }
import ./money { Money }

pub fn july(day: Int) -> Date { Date.of(2027, 7, day) else panic("July has no such day") }

pub fn room_at(nightly_rates: [Money], name: Str = "Garden") -> Room {
  Room { name, nightly_rates }
}

// A stay from 1 July, with as many nights as the first room has rates.
pub fn stay_in(rooms: [Room]) -> Booking {
  Booking { arrival: july(1), departure: july(1 + rooms[0].nightly_rates.size), rooms }
}
