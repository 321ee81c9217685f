// Offers, and what they take off a room's charges. Nothing here sees meals or taxes.
import json { Json }
import time { Date }
import ./money { Money, Percent }

// A night is eligible if it's in one of the rooms and within the dates. None means any. For a free
// night, its room charge also has to be more than 0.
pub data Offer is Json {
  name: Text,
  deal: Deal,
  rooms: Set<Text>? = none,
  first_night: Date? = none,
  last_night: Date? = none,
} where is_in_order(first_night, last_night), "has its last night before its first"

pub type Deal = free_night(FreeNight) | percent_off(Percent)

// "Fourth night free" is `one_in: 4`. It repeats, up to `at_most` free nights for each room.
pub data FreeNight { one_in: Positive, at_most: Positive? = none }

pub type Positive = Int where it >= 1, "must be at least 1"

// One night's rate and extra-guest charges, before any offer.
pub data RoomCharge { date: Date, amount: Money }

// What comes off each night's room charge, or none on a night that the offer doesn't touch.
pub type Discounts = List<Money?>

fn is_in_order(first: Date?, last: Date?) -> Bool {
  not (first is some(from) and last is some(to) and to < from)
}

// With no offer, nothing comes off any night.
pub fn discounts_from(offer: Offer?, room: Str, full_charges: [RoomCharge]) -> Discounts {
  claim if offer is some(chosen) {
    chosen.gives(room, full_charges, result)
  } else {
    result.all(discount => discount is none)
  }

  claim result.size == full_charges.size
  claim every at, full in full_charges { (result[at] else 0) <= full.amount }

  if offer is some(chosen) {
    chosen.discounts(room, full_charges)
  } else {
    List.filled(full_charges.size, none)
  }
}

internal fn Offer.discounts(self, room: Str, full_charges: [RoomCharge]) -> Discounts {
  claim @gives(room, full_charges, result)

  // Whatever the deal, the hotel never pays a guest to stay.
  claim result.size == full_charges.size
  claim every at, full in full_charges { (result[at] else 0) <= full.amount }

  // A free night is never wasted on one that the guest wasn't going to pay for.
  claim if @deal is :free_night(_) {
    every discount in result {
      if discount is some(off) { off > 0 }
    }
  }

  eligible =
    full_charges.map(full => if @covers(room, full.date) { some(full.amount) } else { none })
  match @deal {
    // A night that already costs nothing neither earns a free night nor uses one up.
    :free_night(deal) =>
      deal.discounts(eligible.map(charge => if charge == 0 { none } else { charge }))
    :percent_off(percent) =>
      eligible.map(charge => charge.map(amount => money.percent_of(amount, percent)))
  }
}

internal spec fn Offer.gives(
  self,
  room: Str,
  full_charges: [RoomCharge],
  discounts: [Money?],
) -> Bool {
  eligible =
    full_charges.map(full => if @covers(room, full.date) { some(full.amount) } else { none })
  match @deal {
    :free_night(deal) =>
      deal.gives(eligible.map(charge => if (charge else 0) > 0 { charge } else { none }), discounts)
    :percent_off(percent) => are_percent_off(percent, eligible, discounts)
  }
}

spec fn are_percent_off(percent: Percent, eligible: [Money?], discounts: [Money?]) -> Bool {
  discounts.size == eligible.size and every index, charge in eligible {
    match charge {
      some(amount) =>
        discounts[index] is some(off) and money.is_percent_of(off, amount.units, percent)
      none => discounts[index] is none
    }
  }
}

fn Offer.covers(self, room: Str, date: Date) -> Bool {
  claim result
    == ((if @rooms is some(names) { names.has(room) } else { true })
      and (if @first_night is some(first) { date >= first } else { true })
      and (if @last_night is some(last) { date <= last } else { true }))

  if @rooms is some(names) and not names.has(room) { return false }
  is_in_order(@first_night, date) and is_in_order(date, @last_night)
}

// `eligible` has each night's room charge, or none if that night isn't eligible.
fn FreeNight.discounts(self, eligible: [Money?]) -> Discounts {
  claim @gives(eligible, result)

  order = cheapest_first(eligible)
  earned = @earned(order.size)

  var discounts: Discounts = List.filled(eligible.size, none)
  for rank in 0..earned {
    invariant discounts.count(discount => discount is not none) == rank
    invariant every at, index in order { (discounts[index] is not none) == (at < rank) }

    discounts[order[rank]] = eligible[order[rank]]
  }

  discounts
}

// Lists the positions of the eligible nights. Of two that cost the same, the later comes first, so
// that at a flat rate "fourth night free" does make the fourth night free.
fn cheapest_first(eligible: [Money?]) -> List<Int> {
  claim result.size == eligible.count(charge => charge is not none)
  claim every index in result { 0 <= index < eligible.size and eligible[index] is not none }
  claim every index, charge in eligible { charge is none or result.has(index) }
  claim every i in 0..result.size {
    every j in 0..i { result[j] != result[i] }
  }

  claim every i in 0..result.size {
    every j in 0..i {
      is_free_before(result[j], eligible[result[j]] else 0, result[i], eligible[result[i]] else 0)
    }
  }

  var indexes = List<Int>()
  for index, charge in eligible {
    if charge is not none { indexes.push(index) }
  }

  indexes.sorted_by(index => (eligible[index] else 0, -index))
}

fn FreeNight.earned(self, eligible_nights: Size) -> Size {
  earned = eligible_nights / @one_in
  min(earned, @at_most else earned)
}

spec fn FreeNight.gives(self, eligible: [Money?], discounts: [Money?]) -> Bool {
  earned = eligible.count(charge => charge is not none) / @one_in

  discounts.size == eligible.size
    and discounts.count(discount => discount is not none) == min(earned, @at_most else earned)
    and every index, discount in discounts { discount is none or discount == eligible[index] }
    and every free_index, free in discounts {
      every paid_index, paid in eligible {
        if free is some(removed) and paid is some(kept) and discounts[paid_index] is none {
          is_free_before(free_index, removed, paid_index, kept)
        }
      }
    }
}

// The cheaper night is free first, or the later of two that cost the same.
spec fn is_free_before(index: Int, charge: Money, other_index: Int, other_charge: Money) -> Bool {
  charge < other_charge or (charge == other_charge and index > other_index)
}
