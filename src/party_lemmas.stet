// Steps in the proofs about people and their spells. Callers don't need these.
part of party

spec fn Person.has(self, spell: Spell) -> Bool {
  @age == spell.guest.age and @spells.has(spell.nights) and spell.nights.fits_in(@stay)
}

spec fn Person.comes_from(self, spells: [Spell], key: Str) -> Bool {
  (any nights in @spells { nights.arrival == @stay.arrival })
    and (any nights in @spells { nights.departure == @stay.departure })
    and every nights in @spells { is_listed(spells, key, nights) }
}

spec fn is_listed(spells: [Spell], person: Str, nights: Span) -> Bool {
  any spell in spells { spell.person == person and spell.nights == nights }
}

proof fn gap_is_a_break(party: Party, key: Text, night: Int) {
  require party.people.has(key)
  require party.people[key].stay.includes(night)
    and not any_includes(party.people[key].spells, night)

  claim not are_unbroken(party.spells)

  prove not is_staying(party.spells, key, night)
  prove any spell in party.spells { spell.person == key and spell.nights.departure <= night }
  prove any spell in party.spells { spell.person == key and spell.nights.arrival > night }
}

proof fn covered_stays_are_unbroken(party: Party) {
  require every _, person in party.people { person.stay.is_covered_by(person.spells) }

  claim are_unbroken(party.spells)

  prove every key, person in party.people {
    every night in person.stay.arrival..person.stay.departure {
      is_staying(party.spells, key, night)
    }
  }
}

proof fn stays_begin_on_first_nights(party: Party) {
  claim every spell in party.spells {
    party.people[spell.person].stay.arrival == first_night(spell, party.spells)
  }
}

internal proof fn has_one_spell_a_night(spells: [Spell], person: Text, night: Int) {
  require are_consistent(spells)
  decreases spells.size

  claim spells.count(spell => spell.person == person and spell.nights.includes(night))
    == Int(is_staying(spells, person, night))

  if spells.size > 0 {
    has_one_spell_a_night(spells[..spells.size - 1], person, night)
  }
}

internal proof fn present_guests(in_room: [Spell], all: [Spell], night: Int) {
  decreases in_room.size

  claim guests_of(present_on(occupants_for(in_room, all), night))
    == in_room.filter(spell => spell.nights.includes(night)).map(spell => spell.guest)

  if in_room.size > 0 { present_guests(in_room[..in_room.size - 1], all, night) }
}

internal proof fn spells_agree(spells: [Spell], a: Spell, b: Spell) {
  require are_consistent(spells) and spells.has(a) and spells.has(b) and a.person == b.person

  claim a.guest.age == b.guest.age
  claim whole_stay(a, spells).nights == whole_stay(b, spells).nights
}

internal proof fn stays_throughout(spells: [Spell], own: Spell, night: Int) {
  require are_unbroken(spells) and spells.has(own)

  claim is_staying(spells, own.person, night) == whole_stay(own, spells).nights.includes(night)
}

// Just one of a person's spells has their first night, so each person has one whole stay.
internal proof fn has_one_whole_stay(spells: [Spell], own: Spell) {
  require are_consistent(spells) and spells.has(own)
  require every spell in spells { spell.nights.arrival < spell.nights.departure }

  claim whole_stays(spells).count(stay => stay.person == own.person) == 1

  first = first_night(own, spells)
  has_one_spell_a_night(spells, own.person, first)
  prove is_staying(spells, own.person, first)
  prove every spell in spells {
    (spell.person == own.person and spell.nights.arrival == first_night(spell, spells))
      == (spell.person == own.person and spell.nights.includes(first))
  } by {
    if spell.person == own.person { spells_agree(spells, spell, own) }
  }

  count_same(
    spells,
    spell => spell.person == own.person and spell.nights.arrival == first_night(spell, spells),
    spell => spell.person == own.person and spell.nights.includes(first),
  )

  counts_first_spells(spells, spells, own.person)
}

proof fn counts_first_spells(some_spells: [Spell], all: [Spell], person: Text) {
  decreases some_spells.size

  claim some_spells
      .filter(spell => spell.nights.arrival == first_night(spell, all))
      .map(first => whole_stay(first, all))
      .count(stay => stay.person == person)
    == some_spells.count(
      spell => spell.person == person and spell.nights.arrival == first_night(spell, all)
    )

  if some_spells.size > 0 {
    counts_first_spells(some_spells[..some_spells.size - 1], all, person)
  }
}

internal proof fn whole_stays_are_listed(spells: [Spell]) {
  claim every stay in whole_stays(spells) {
    any spell in spells { stay == whole_stay(spell, spells) }
  }
}
