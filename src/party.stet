// The people who are staying, and when. Someone who moves is listed once for each spell.
import time { DayNumber }
import unicode
import ./guest { Age, Guest }
import ./problem { Problem }
import ./span { Span, any_includes }

part party_lemmas

// One listing of a guest in a room, with its dates filled in. Those are in `nights`, and not in
// `guest`, who's as the quote shows them. A person's spells all have the same `person`.
pub data Spell { person: Text, guest: Guest, nights: Span }

pub fn Spell.of(listed: Guest, room: Span) -> Spell {
  claim result == spell_for(listed, room)

  Spell {
    person: unicode.name_key(listed.name),
    guest: Guest { name: listed.name, age: listed.age },
    nights: room.with_dates(listed.arrival, listed.departure),
  }
}

// A spell, as it's priced. A tax's `max_nights` counts from the person's first night in any room.
pub data Occupant { guest: Guest, nights: Span, first_night: DayNumber }

// The people that some spells add up to.
pub type Party { people: Map<Text, Person>, pub readonly spells: ProofOnly<List<Spell>> }
  claim every spell in @spells {
    @people.get(spell.person) is some(found) and found.has(spell)
  }
  claim every key, person in @people { person.comes_from(@spells, key) }

// `stay` runs from their first arrival to their last departure.
data Person { name: Text, age: Age, spells: List<Span>, stay: Span }

pub fn Party.new() -> Party {
  claim result.spells.size == 0

  Party { people: Map(), spells: proof_only([]) }
}

// Refuses the first of these spells that disagrees with an earlier one.
pub fn Party.add_all(edit self, spells: [Spell]) {
  proved require are_consistent(@spells)
  proved require every spell in spells { spell.nights.arrival < spell.nights.departure }
  claim succeeds == are_consistent(old @spells + spells)
  claim if succeeds { @spells == old @spells + spells }

  spec earlier = @spells
  for at, spell in spells {
    invariant @spells == earlier + spells[..at] and are_consistent(@spells)

    @add(spell)
  }
}

// Someone who's listed twice for a night would be charged twice.
fn Party.add(edit self, spell: Spell) {
  proved require spell.nights.arrival < spell.nights.departure
  claim succeeds == every earlier in old @spells { agree(earlier, spell) }
  claim if succeeds { @spells == old @spells + [spell] }

  if edit @people.get(spell.person) is some(person) {
    person.add(spell)
  } else {
    @people[spell.person] = Person {
      name: spell.guest.name,
      age: spell.guest.age,
      spells: [spell.nights],
      stay: spell.nights,
    }
  }

  @spells = proof_only(@spells + [spell])
}

fn Person.add(edit self, spell: Spell) {
  guest = spell.guest
  if @spells.any(other => other.overlaps(spell.nights)) {
    fail Problem.guest_listed_twice(guest.name)
  }

  if @age != guest.age { fail Problem.ages_differ(guest.name, @age, guest.age) }

  @spells.push(spell.nights)
  @stay = Span {
    arrival: min(@stay.arrival, spell.nights.arrival),
    departure: max(@stay.departure, spell.nights.departure),
  }
}

// A night between two spells is usually a mistyped date, and would go uncharged.
pub fn Party.validate_stays(self) {
  claim succeeds == are_unbroken(@spells)

  for key, person in @people {
    invariant every done, other in @people {
      _rest.has(done) or other.stay.is_covered_by(other.spells)
    }

    if person.stay.first_gap(person.spells) is some(night) {
      proof gap_is_a_break(self, key, night.day_number())
      fail Problem.guest_without_room(person.name, night)
    }
  }
}

pub fn Party.occupants(self, spells: [Spell]) -> List<Occupant> {
  proved require every spell in spells { @spells.has(spell) }
  claim result == occupants_for(spells, @spells)

  spells.map(spell => {
    person = @people.get(spell.person) else panic("each spell was added to the party")
    Occupant { guest: spell.guest, nights: spell.nights, first_night: person.stay.arrival }
  })
}

// Two names are one person's if this is the same for both.
pub spec fn person_named(name: Text) -> Text {
  opaque

  unicode.name_key(name)
}

// A date that's left out is the room's.
pub spec fn spell_for(listed: Guest, room: Span) -> Spell {
  Spell {
    person: person_named(listed.name),
    guest: Guest { name: listed.name, age: listed.age },
    nights: Span {
      arrival: if listed.arrival is some(date) { date.day_number() } else { room.arrival },
      departure: if listed.departure is some(date) { date.day_number() } else { room.departure },
    },
  }
}

// No two spells of a person share a night, or give different ages.
pub spec fn are_consistent(spells: [Spell]) -> Bool {
  every i in 0..spells.size {
    every j in 0..i { agree(spells[j], spells[i]) }
  }
}

pub spec fn agree(a: Spell, b: Spell) -> Bool {
  if a.person == b.person {
    a.guest.age == b.guest.age
      and (a.nights.departure <= b.nights.arrival or b.nights.departure <= a.nights.arrival)
  }
}

// Nobody has a night in no room between two of their spells.
pub spec fn are_unbroken(spells: [Spell]) -> Bool {
  every earlier in spells {
    every later in spells {
      if earlier.person == later.person {
        every night in earlier.nights.departure..later.nights.arrival {
          is_staying(spells, earlier.person, night)
        }
      }
    }
  }
}

pub spec fn is_staying(spells: [Spell], person: Str, night: Int) -> Bool {
  any spell in spells { spell.person == person and spell.nights.includes(night) }
}

// The earliest arrival of this spell and the same person's others.
pub spec fn first_night(own: Spell, spells: [Spell]) -> DayNumber {
  opaque

  claim result <= own.nights.arrival and every spell in spells {
    if spell.person == own.person { result <= spell.nights.arrival }
  }

  claim result == own.nights.arrival or any spell in spells {
    spell.person == own.person and spell.nights.arrival == result
  }

  last = spells.last() else return own.nights.arrival
  earliest = first_night(own, spells[..spells.size - 1])
  if last.person == own.person { min(earliest, last.nights.arrival) } else { earliest }
}

// The latest departure of this spell and the same person's others.
pub spec fn last_departure(own: Spell, spells: [Spell]) -> DayNumber {
  opaque

  claim result >= own.nights.departure and every spell in spells {
    if spell.person == own.person { result >= spell.nights.departure }
  }

  claim result == own.nights.departure or any spell in spells {
    spell.person == own.person and spell.nights.departure == result
  }

  last = spells.last() else return own.nights.departure
  latest = last_departure(own, spells[..spells.size - 1])
  if last.person == own.person { max(latest, last.nights.departure) } else { latest }
}

// One for each person, from their first arrival to their last departure.
pub spec fn whole_stays(spells: [Spell]) -> [Spell] {
  spells
    .filter(spell => spell.nights.arrival == first_night(spell, spells))
    .map(first => whole_stay(first, spells))
}

pub spec fn whole_stay(own: Spell, spells: [Spell]) -> Spell {
  Spell {
    ..own,
    nights: Span { arrival: first_night(own, spells), departure: last_departure(own, spells) },
  }
}

// `all` has the spells of every room.
pub spec fn occupants_for(in_room: [Spell], all: [Spell]) -> [Occupant] {
  in_room.map(spell => Occupant {
    guest: spell.guest,
    nights: spell.nights,
    first_night: first_night(spell, all),
  })
}

pub spec fn present_on(listed: [Occupant], night: Int) -> [Occupant] {
  listed.filter(occupant => occupant.nights.includes(night))
}

pub spec fn guests_of(occupants: [Occupant]) -> [Guest] { occupants.map(each => each.guest) }
