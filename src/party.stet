// The people who are staying, and when.
import time { DayNumber }
import ./ages { Guest }
import ./span { Span }

// One listing of a guest in a room. A tax's `max_nights` counts from their `first_night`.
pub data Occupant { guest: Guest, nights: Span, first_night: DayNumber }

pub spec fn present_on(listed: [Occupant], night: Int) -> [Occupant] {
  listed.filter(occupant => occupant.nights.includes(night))
}

pub spec fn guests_of(occupants: [Occupant]) -> [Guest] { occupants.map(each => each.guest) }
