// Steps in the proof of what a per-person tax comes to. The quote charges it by room and night.
// These regroup it by night and spell, then by night and person, and then by person.
part of quote

proof fn tax_adds_up_by_person(quote: Quote, booking: Booking, at: Size, prices: AgePrices) {
  require booking.is_sound() and quote.is_for(booking)
  require at < booking.visitor_taxes.size and booking.visitor_taxes[at].levy == :per_person(prices)

  spec tax = booking.visitor_taxes[at]
  spec stays = party.whole_stays(booking.spells())
  claim quote.tax_total(at) == stays.sum(stay => tax_for_stay(stay, tax, prices))

  span = booking.span()
  days = range_list(span.arrival, span.departure)
  spells_are_sound(booking)
  tax_adds_up_by_night(quote, booking, at)
  prove every day in days {
    quote.tax_on(at, day) == stays.sum(stay => owed_for_stay(stay, tax, day))
  } by {
    night_adds_up_by_spell(quote, booking, at, day)
    night_adds_up_by_person(booking.spells(), tax, day)
  }

  party.whole_stays_are_listed(booking.spells())
  prove every stay in stays {
    days.sum(day => owed_for_stay(stay, tax, day)) == tax_for_stay(stay, tax, prices)
  } by {
    stay_adds_up(stay, tax, prices, span.arrival, span.departure)
  }

  regroups_by_stay(stays, days, tax)
  sum_same(
    days,
    day => quote.tax_on(at, day),
    day => stays.sum(stay => owed_for_stay(stay, tax, day)),
  )

  prove quote.tax_total(at) == stays.sum(stay => days.sum(day => owed_for_stay(stay, tax, day)))
}

proof fn regroups_by_stay(stays: [WholeStay], days: [Int], tax: Tax) {
  decreases days.size

  claim days.sum(day => stays.sum(stay => owed_for_stay(stay, tax, day)))
    == stays.sum(stay => days.sum(day => owed_for_stay(stay, tax, day)))

  if days.size > 0 { regroups_by_stay(stays, days[..days.size - 1], tax) }
}

spec fn Quote.tax_on(self, at: Int, day: Int) -> Int { @rooms.sum(room => room.tax_on(at, day)) }

spec fn RoomQuote.tax_on(self, at: Int, day: Int) -> Int {
  if @on(day) is some(found) { found.tax(at) } else { 0 }
}

// What's owed on any night for a spell. `all` has the spells of every room.
spec fn owed_for_spell(spell: Spell, all: [Spell], tax: Tax, day: Int) -> Int {
  first_night = party.first_night(spell, all)
  occupant = Occupant { name: spell.name, age: spell.age, nights: spell.nights, first_night }
  if spell.nights.includes(day) { charges.owed_by(occupant, tax, day) } else { 0 }
}

spec fn owed_for_stay(stay: WholeStay, tax: Tax, day: Int) -> Int {
  :per_person(prices) = tax.levy else return 0
  is_taxed = if tax.max_nights is some(limit) { day - stay.nights.arrival < limit } else { true }
  if stay.nights.includes(day) and is_taxed { prices.at(stay.age).units } else { 0 }
}

spec fn owed_for_spells(spells: [Spell], all: [Spell], tax: Tax, day: Int) -> Int {
  spells.sum(spell => owed_for_spell(spell, all, tax, day))
}

proof fn tax_adds_up_by_night(quote: Quote, booking: Booking, at: Size) {
  require booking.is_sound() and quote.is_for(booking)

  spec span = booking.span()
  spec days = range_list(span.arrival, span.departure)
  claim quote.tax_total(at) == days.sum(day => quote.tax_on(at, day))

  prove every index, priced in quote.rooms {
    priced.nights.sum(night => night.tax(at)) == days.sum(day => priced.tax_on(at, day))
  } by {
    own = booking.span_of(booking.rooms[index])
    room_adds_up_by_night(priced, own.arrival, at, span.arrival, span.departure)
  }

  sum_by_rows_or_columns(
    quote.rooms,
    days,
    (priced, day) => priced.tax_on(at, day),
    priced => priced.nights.sum(night => night.tax(at)),
    day => quote.tax_on(at, day),
  )
}

proof fn room_adds_up_by_night(priced: RoomQuote, arrival: Int, at: Int, from: Int, to: Int) {
  require every index, night in priced.nights { night.date.day_number() == arrival + index }
  require from <= arrival and from <= to
  decreases to - from

  claim range_list(from, to).sum(day => priced.tax_on(at, day))
    == priced.nights[..min(max(to - arrival, 0), priced.nights.size)].sum(night => night.tax(at))

  if from < to {
    room_adds_up_by_night(priced, arrival, at, from, to - 1)
    index = to - 1 - arrival
    prove priced.tax_on(at, to - 1)
      == if 0 <= index < priced.nights.size { priced.nights[index].tax(at) } else { 0 }
  }
}

proof fn night_adds_up_by_spell(quote: Quote, booking: Booking, at: Size, day: Int) {
  require booking.is_sound() and quote.is_for(booking)
  require at < booking.visitor_taxes.size and booking.visitor_taxes[at].levy is :per_person(_)

  spec tax = booking.visitor_taxes[at]
  spec all = booking.spells()
  claim quote.tax_on(at, day) == owed_for_spells(all, all, tax, day)

  prove every index, room in booking.rooms {
    quote.rooms[index].tax_on(at, day) == owed_for_spells(booking.spells_of(room), all, tax, day)
  } by {
    finds_night(quote.rooms[index], booking, room, day)
    occupants_owe_for_spells(booking.spells_of(room), all, tax, day)
  }

  rooms_owe_for_spells(booking, tax, day, booking.rooms.size)
}

proof fn occupants_owe_for_spells(spells: [Spell], all: [Spell], tax: Tax, day: Int) {
  decreases spells.size

  claim party.present_on(party.occupants_for(spells, all), day)
      .sum(each => charges.owed_by(each, tax, day))
    == owed_for_spells(spells, all, tax, day)

  if spells.size > 0 {
    occupants_owe_for_spells(spells[..spells.size - 1], all, tax, day)
  }
}

proof fn rooms_owe_for_spells(booking: Booking, tax: Tax, day: Int, count: Int) {
  require 0 <= count <= booking.rooms.size
  decreases count

  spec all = booking.spells()
  claim booking.rooms[..count].sum(room => owed_for_spells(booking.spells_of(room), all, tax, day))
    == owed_for_spells(
      booking.rooms[..count].flat_map(room => booking.spells_of(room)),
      all,
      tax,
      day,
    )

  if count > 0 { rooms_owe_for_spells(booking, tax, day, count - 1) }
}

// Each spell is part of one whole stay, and each night of that is in one spell.
proof fn night_adds_up_by_person(spells: [Spell], tax: Tax, day: Int) {
  require party.are_consistent(spells) and party.are_unbroken(spells)
  require every spell in spells { spell.nights.arrival < spell.nights.departure }

  spec stays = party.whole_stays(spells)
  claim owed_for_spells(spells, spells, tax, day)
    == stays.sum(stay => owed_for_stay(stay, tax, day))

  party.whole_stays_are_listed(spells)
  prove every spell in spells {
    owed_for_spell(spell, spells, tax, day)
      == stays.sum(stay => owed_as_part(spell, stay, tax, day))
  } by {
    spell_is_in_one_stay(spells, spell, tax, day)
  }

  prove every own in spells {
    stay = party.whole_stay(own, spells)
    owed_for_stay(stay, tax, day) == spells.sum(spell => owed_as_part(spell, stay, tax, day))
  } by {
    night_is_in_one_spell(spells, own, tax, day)
  }

  sum_by_rows_or_columns(
    spells,
    stays,
    (spell, stay) => owed_as_part(spell, stay, tax, day),
    spell => owed_for_spell(spell, spells, tax, day),
    stay => owed_for_stay(stay, tax, day),
  )
}

spec fn owed_as_part(spell: Spell, stay: WholeStay, tax: Tax, day: Int) -> Int {
  if spell.person == stay.person and spell.nights.includes(day) {
    owed_for_stay(stay, tax, day)
  } else {
    0
  }
}

proof fn spell_is_in_one_stay(spells: [Spell], own: Spell, tax: Tax, day: Int) {
  require party.are_consistent(spells) and spells.has(own)
  require every spell in spells { spell.nights.arrival < spell.nights.departure }

  spec stays = party.whole_stays(spells)
  spec owed = owed_for_spell(own, spells, tax, day)
  claim stays.sum(stay => owed_as_part(own, stay, tax, day)) == owed

  party.has_one_whole_stay(spells, own)
  prove every spell in spells {
    owed_as_part(own, party.whole_stay(spell, spells), tax, day)
      == if spell.person == own.person { owed } else { 0 }
  } by {
    if spell.person == own.person { party.spells_agree(spells, spell, own) }
  }

  sum_of_matches(
    stays,
    stay => stay.person == own.person,
    stay => owed_as_part(own, stay, tax, day),
    owed,
  )
}

proof fn night_is_in_one_spell(spells: [Spell], own: Spell, tax: Tax, day: Int) {
  require party.are_consistent(spells) and party.are_unbroken(spells) and spells.has(own)

  spec stay = party.whole_stay(own, spells)
  spec owed = owed_for_stay(stay, tax, day)
  claim spells.sum(spell => owed_as_part(spell, stay, tax, day)) == owed

  party.has_one_spell_a_night(spells, own.person, day)
  sum_of_matches(
    spells,
    spell => spell.person == own.person and spell.nights.includes(day),
    spell => owed_as_part(spell, stay, tax, day),
    owed,
  )
}

proof fn sum_of_matches<T: Exact>(
  items: [T],
  matches: fn(T) -> Bool,
  term: fn(T) -> Int,
  amount: Int,
) {
  require every item in items {
    term(item) == if matches(item) { amount } else { 0 }
  }

  claim items.sum(term) == items.count(matches) * amount
}

proof fn stay_adds_up(stay: WholeStay, tax: Tax, prices: AgePrices, from: Int, to: Int) {
  require tax.levy == :per_person(prices)
    and from <= stay.nights.arrival <= stay.nights.departure
    and from <= to
  decreases to - from

  spec stayed = max(min(to, stay.nights.departure) - stay.nights.arrival, 0)
  claim range_list(from, to).sum(day => owed_for_stay(stay, tax, day))
    == prices.at(stay.age).units * taxed_nights(tax, stayed)

  if from < to { stay_adds_up(stay, tax, prices, from, to - 1) }
}
