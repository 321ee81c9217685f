// The people who are staying, and when. On the way from a booking to its quote, someone is:
// - a Guest in a Room, which is one listing as the desk typed it
// - a Spell, which is that listing with its dates filled in
// - a Person, who has all of the spells with their name, in any rooms
// - an Occupant, which is a spell that's ready to price, since the person's first night is known
// - a Guest in a Place, which is just the name and age that the quote shows.
import time { DayNumber }
import unicode
import ./guest { Age, Guest }
import ./problem { Problem }
import ./span { Span, any_includes }

part party_lemmas

// `name` is as it was typed in this listing. `person` is the same for each way of typing it.
pub data Spell { person: Text, name: Text, age: Age, nights: Span }

pub fn Spell.of(listed: Guest, room: Span) -> Spell {
  claim result == spell_for(listed, room)

  Spell {
    person: unicode.name_key(listed.name),
    name: listed.name,
    age: listed.age,
    nights: room.with_dates(listed.arrival, listed.departure),
  }
}

// A tax's `max_nights` counts from `first_night`, which is the person's first in any room.
pub data Occupant { name: Text, age: Age, nights: Span, first_night: DayNumber }

// The people that some spells add up to.
pub type Party { people: Map<Text, Person>, pub readonly spells: ProofOnly<List<Spell>> }
  claim every spell in @spells {
    @people.get(spell.person) is some(found) and found.has(spell)
  }
  claim every key, person in @people { person.comes_from(@spells, key) }

data Person {
  name: Text,
  age: Age,
  spans: List<Span>,  // The nights of each of their spells.
  stay: Span,         // From their first arrival to their last departure.
}

pub fn Party.new() -> Party {
  claim result.spells.size == 0

  Party { people: Map(), spells: proof_only([]) }
}

// Refuses the first of these spells that disagrees with an earlier one.
pub fn Party.add_all(edit self, spells: [Spell]) {
  proved require are_consistent(@spells)
  proved require every spell in spells { spell.nights.arrival < spell.nights.departure }
  claim succeeds == are_consistent(old @spells + spells)
  claim if succeeds { @spells == old @spells + spells }

  spec earlier = @spells
  for at, spell in spells {
    invariant @spells == earlier + spells[..at] and are_consistent(@spells)

    @add(spell)
  }
}

// Someone who's listed twice for a night would be charged twice.
fn Party.add(edit self, spell: Spell) {
  proved require spell.nights.arrival < spell.nights.departure
  claim succeeds == every earlier in old @spells { agree(earlier, spell) }
  claim if succeeds { @spells == old @spells + [spell] }

  if edit @people.get(spell.person) is some(person) {
    person.add(spell)
  } else {
    @people[spell.person] = Person {
      name: spell.name,
      age: spell.age,
      spans: [spell.nights],
      stay: spell.nights,
    }
  }

  @spells = proof_only(@spells + [spell])
}

fn Person.add(edit self, spell: Spell) {
  if @spans.any(other => other.overlaps(spell.nights)) {
    fail Problem.guest_listed_twice(spell.name)
  }

  if @age != spell.age { fail Problem.ages_differ(spell.name, @age, spell.age) }

  @spans.push(spell.nights)
  @stay = Span {
    arrival: min(@stay.arrival, spell.nights.arrival),
    departure: max(@stay.departure, spell.nights.departure),
  }
}

// A night between two spells is usually a mistyped date, and would go uncharged.
pub fn Party.validate_stays(self) {
  claim succeeds == are_unbroken(@spells)

  for key, person in @people {
    invariant every done, other in @people {
      _rest.has(done) or other.stay.is_covered_by(other.spans)
    }

    if person.stay.first_gap(person.spans) is some(night) {
      proof gap_is_a_break(self, key, night.day_number())
      fail Problem.guest_without_room(person.name, night)
    }
  }
}

pub fn Party.occupants(self, spells: [Spell]) -> List<Occupant> {
  proved require every spell in spells { @spells.has(spell) }
  claim result == occupants_for(spells, @spells)

  spells.map(spell => {
    person = @people.get(spell.person) else panic("each spell was added to the party")
    Occupant {
      name: spell.name,
      age: spell.age,
      nights: spell.nights,
      first_night: person.stay.arrival,
    }
  })
}

// Two names are one person's if this is the same for both.
pub spec fn person_named(name: Text) -> Text {
  opaque

  unicode.name_key(name)
}

// A date that's left out is the room's.
pub spec fn spell_for(listed: Guest, room: Span) -> Spell {
  Spell {
    person: person_named(listed.name),
    name: listed.name,
    age: listed.age,
    nights: Span {
      arrival: if listed.arrival is some(date) { date.day_number() } else { room.arrival },
      departure: if listed.departure is some(date) { date.day_number() } else { room.departure },
    },
  }
}

// No two spells of a person share a night, or give different ages.
pub spec fn are_consistent(spells: [Spell]) -> Bool {
  every i in 0..spells.size {
    every j in 0..i { agree(spells[j], spells[i]) }
  }
}

pub spec fn agree(a: Spell, b: Spell) -> Bool {
  if a.person == b.person {
    a.age == b.age
      and (a.nights.departure <= b.nights.arrival or b.nights.departure <= a.nights.arrival)
  }
}

// Nobody has a night in no room between two of their spells.
pub spec fn are_unbroken(spells: [Spell]) -> Bool {
  every earlier in spells {
    every later in spells {
      if earlier.person == later.person {
        every night in earlier.nights.departure..later.nights.arrival {
          is_staying(spells, earlier.person, night)
        }
      }
    }
  }
}

pub spec fn is_staying(spells: [Spell], person: Str, night: Int) -> Bool {
  any spell in spells { spell.person == person and spell.nights.includes(night) }
}

// The earliest arrival of this spell and the same person's others.
pub spec fn first_night(own: Spell, spells: [Spell]) -> DayNumber {
  opaque

  claim result <= own.nights.arrival and every spell in spells {
    if spell.person == own.person { result <= spell.nights.arrival }
  }

  claim result == own.nights.arrival or any spell in spells {
    spell.person == own.person and spell.nights.arrival == result
  }

  last = spells.last() else return own.nights.arrival
  earliest = first_night(own, spells[..spells.size - 1])
  if last.person == own.person { min(earliest, last.nights.arrival) } else { earliest }
}

// The latest departure of this spell and the same person's others.
pub spec fn last_departure(own: Spell, spells: [Spell]) -> DayNumber {
  opaque

  claim result >= own.nights.departure and every spell in spells {
    if spell.person == own.person { result >= spell.nights.departure }
  }

  claim result == own.nights.departure or any spell in spells {
    spell.person == own.person and spell.nights.departure == result
  }

  last = spells.last() else return own.nights.departure
  latest = last_departure(own, spells[..spells.size - 1])
  if last.person == own.person { max(latest, last.nights.departure) } else { latest }
}

// A person's nights in all of their rooms, from their first arrival to their last departure.
pub spec data WholeStay { person: Text, age: Age, nights: Span }

// One for each person.
pub spec fn whole_stays(spells: [Spell]) -> [WholeStay] {
  spells
    .filter(spell => spell.nights.arrival == first_night(spell, spells))
    .map(first => whole_stay(first, spells))
}

pub spec fn whole_stay(own: Spell, spells: [Spell]) -> WholeStay {
  WholeStay {
    person: own.person,
    age: own.age,
    nights: Span { arrival: first_night(own, spells), departure: last_departure(own, spells) },
  }
}

// `all` has the spells of every room.
pub spec fn occupants_for(in_room: [Spell], all: [Spell]) -> [Occupant] {
  in_room.map(spell => Occupant {
    name: spell.name,
    age: spell.age,
    nights: spell.nights,
    first_night: first_night(spell, all),
  })
}

pub spec fn present_on(listed: [Occupant], night: Int) -> [Occupant] {
  listed.filter(occupant => occupant.nights.includes(night))
}

// The occupants as a quote shows them, with no dates.
pub spec fn guests_of(occupants: [Occupant]) -> [Guest] {
  occupants.map(each => Guest { name: each.name, age: each.age })
}
