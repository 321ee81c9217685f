// The people who are staying, and when.
import time { DayNumber }
import ./ages { Guest }
import ./span { Span }

// One listing of a guest in a room, with its dates filled in. Those are in `nights`, and not in
// `guest`, who's as the quote shows them.
pub data Spell { guest: Guest, nights: Span }

pub fn Spell.of(listed: Guest, room: Span) -> Spell {
  claim result.guest == Guest { name: listed.name, age: listed.age }
  claim result.nights == room.with_dates(listed.arrival, listed.departure)

  Spell {
    guest: Guest { name: listed.name, age: listed.age },
    nights: room.with_dates(listed.arrival, listed.departure),
  }
}

// A spell, as it's priced. A tax's `max_nights` counts from their `first_night`.
pub data Occupant { guest: Guest, nights: Span, first_night: DayNumber }

pub spec fn present_on(listed: [Occupant], night: Int) -> [Occupant] {
  listed.filter(occupant => occupant.nights.includes(night))
}

pub spec fn guests_of(occupants: [Occupant]) -> [Guest] { occupants.map(each => each.guest) }
