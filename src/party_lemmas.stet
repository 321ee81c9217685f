// Steps in the proofs about people and their spells. Callers don't need these.
part of party

spec fn Person.has(self, spell: Spell) -> Bool {
  @age == spell.age and @spans.has(spell.nights) and spell.nights.fits_in(@stay)
}

spec fn Person.comes_from(self, spells: [Spell], key: Str) -> Bool {
  (any nights in @spans { nights.arrival == @stay.arrival })
    and (any nights in @spans { nights.departure == @stay.departure })
    and every nights in @spans { is_listed(spells, key, nights) }
}

spec fn is_listed(spells: [Spell], person: Str, nights: Span) -> Bool {
  any spell in spells { spell.person == person and spell.nights == nights }
}

proof fn gap_is_a_break(party: Party, key: Text, night: Int) {
  require party.people.has(key)
  require party.people[key].stay.includes(night)
    and not any_includes(party.people[key].spans, night)

  claim not are_unbroken(party.spells)
}

internal proof fn has_one_spell_a_night(spells: [Spell], person: Text, night: Int) {
  require are_consistent(spells)
  decreases spells.size

  claim spells.count(spell => spell.person == person and spell.nights.includes(night))
    == Int(is_staying(spells, person, night))

  if spells.size > 0 {
    has_one_spell_a_night(spells[..spells.size - 1], person, night)
  }
}

// The spell's guest, as a quote shows them.
internal spec fn Spell.as_guest(self) -> Guest { Guest { name: @name, age: @age } }

internal proof fn present_guests(in_room: [Spell], all: [Spell], night: Int) {
  decreases in_room.size

  claim guests_of(present_on(occupants_for(in_room, all), night))
    == in_room.filter(spell => spell.nights.includes(night)).map(spell => spell.as_guest())

  if in_room.size > 0 { present_guests(in_room[..in_room.size - 1], all, night) }
}

internal proof fn spells_agree(spells: [Spell], a: Spell, b: Spell) {
  require are_consistent(spells) and spells.has(a) and spells.has(b) and a.person == b.person

  claim a.age == b.age
  claim whole_stay(a, spells).nights == whole_stay(b, spells).nights
}

// Just one of a person's spells has their first night, so each person has one whole stay.
internal proof fn has_one_whole_stay(spells: [Spell], own: Spell) {
  require are_consistent(spells) and spells.has(own)
  require every spell in spells { spell.nights.arrival < spell.nights.departure }

  claim whole_stays(spells).count(stay => stay.person == own.person) == 1

  first = first_night(own, spells)
  has_one_spell_a_night(spells, own.person, first)
  prove every spell in spells {
    (spell.person == own.person and spell.nights.arrival == first_night(spell, spells))
      == (spell.person == own.person and spell.nights.includes(first))
  }

  counts_first_spells(spells, spells, own.person)
}

proof fn counts_first_spells(some_spells: [Spell], all: [Spell], person: Text) {
  decreases some_spells.size

  claim some_spells
      .filter(spell => spell.nights.arrival == first_night(spell, all))
      .map(first => whole_stay(first, all))
      .count(stay => stay.person == person)
    == some_spells.count(
      spell => spell.person == person and spell.nights.arrival == first_night(spell, all)
    )

  if some_spells.size > 0 {
    counts_first_spells(some_spells[..some_spells.size - 1], all, person)
  }
}

internal proof fn whole_stays_are_listed(spells: [Spell]) {
  claim every stay in whole_stays(spells) {
    any spell in spells { stay == whole_stay(spell, spells) }
  }
}
