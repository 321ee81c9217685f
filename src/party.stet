// The people who are staying, and when. Someone who moves is listed once for each spell.
import time { DayNumber }
import unicode
import ./ages { Age, Guest }
import ./problem { Problem }
import ./span { Span }

// One listing of a guest in a room, with its dates filled in. Those are in `nights`, and not in
// `guest`, who's as the quote shows them. A person's spells all have the same `person`.
pub data Spell { person: Text, guest: Guest, nights: Span }

pub fn Spell.of(listed: Guest, room: Span) -> Spell {
  claim result.person == unicode.name_key(listed.name)
  claim result.guest == Guest { name: listed.name, age: listed.age }
  claim result.nights == room.with_dates(listed.arrival, listed.departure)

  Spell {
    person: unicode.name_key(listed.name),
    guest: Guest { name: listed.name, age: listed.age },
    nights: room.with_dates(listed.arrival, listed.departure),
  }
}

// A spell, as it's priced. A tax's `max_nights` counts from the person's first night in any room.
pub data Occupant { guest: Guest, nights: Span, first_night: DayNumber }

pub type Party { people: Map<Text, Person> }

// `stay` runs from their first arrival to their last departure.
data Person { name: Text, age: Age, spells: List<Span>, stay: Span }

pub fn Party.new() -> Party { Party { people: Map() } }

// Someone who's listed twice for a night would be charged twice.
pub fn Party.add(edit self, spell: Spell) {
  guest = spell.guest
  edit person = @people.get_or_insert(spell.person, Person {
    name: guest.name,
    age: guest.age,
    spells: [],
    stay: spell.nights,
  })

  if person.spells.any(other => other.overlaps(spell.nights)) {
    fail Problem.guest_listed_twice(guest.name)
  }

  if person.age != guest.age { fail Problem.ages_differ(guest.name, person.age, guest.age) }

  person.spells.push(spell.nights)
  person.stay = Span {
    arrival: min(person.stay.arrival, spell.nights.arrival),
    departure: max(person.stay.departure, spell.nights.departure),
  }
}

// A night between two spells is usually a mistyped date, and would go uncharged.
pub fn Party.validate_stays(self) {
  for _, person in @people {
    if person.stay.first_gap(person.spells) is some(night) {
      fail Problem.guest_without_room(person.name, night)
    }
  }
}

pub fn Party.occupants(self, spells: [Spell]) -> List<Occupant> {
  spells.map(spell => {
    person = @people.get(spell.person) else panic("each spell was added to the party")
    Occupant { guest: spell.guest, nights: spell.nights, first_night: person.stay.arrival }
  })
}

// No two spells of a person share a night, or give different ages.
pub spec fn are_consistent(spells: [Spell]) -> Bool {
  every i in 0..spells.size {
    every j in 0..i { agree(spells[j], spells[i]) }
  }
}

spec fn agree(a: Spell, b: Spell) -> Bool {
  if a.person == b.person {
    a.guest.age == b.guest.age
      and (a.nights.departure <= b.nights.arrival or b.nights.departure <= a.nights.arrival)
  }
}

// Nobody has a night in no room between two of their spells.
pub spec fn are_unbroken(spells: [Spell]) -> Bool {
  every earlier in spells {
    every later in spells {
      if earlier.person == later.person {
        every night in earlier.nights.departure..later.nights.arrival {
          is_staying(spells, earlier.person, night)
        }
      }
    }
  }
}

pub spec fn is_staying(spells: [Spell], person: Str, night: Int) -> Bool {
  any spell in spells { spell.person == person and spell.nights.includes(night) }
}

// The person's earliest arrival in any room, or 0 for someone who isn't listed.
pub spec fn first_night(spells: [Spell], person: Str) -> DayNumber {
  spells.filter(spell => spell.person == person).map(spell => spell.nights.arrival).min() else 0
}

// `all` has the spells of every room.
pub spec fn occupants_for(in_room: [Spell], all: [Spell]) -> [Occupant] {
  in_room.map(spell => Occupant {
    guest: spell.guest,
    nights: spell.nights,
    first_night: first_night(all, spell.person),
  })
}

pub spec fn present_on(listed: [Occupant], night: Int) -> [Occupant] {
  listed.filter(occupant => occupant.nights.includes(night))
}

pub spec fn guests_of(occupants: [Occupant]) -> [Guest] { occupants.map(each => each.guest) }
