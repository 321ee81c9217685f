// Runs of nights, such as a booking's, a room's or a guest's.
import time { Date, DayNumber }

// A night has the number of the day that it begins on. The night of arrival counts, and the night
// of departure doesn't.
pub data Span { arrival: DayNumber, departure: DayNumber }

// This is less than 1 if the dates give no nights.
pub fn Span.night_count(self) -> Int { @departure - @arrival }

pub fn Span.has(self, night: DayNumber) -> Bool {
  claim result == @includes(night)

  @arrival <= night < @departure
}

// Whether two spans that each have a night share one.
pub fn Span.overlaps(self, other: Span) -> Bool {
  @arrival < other.departure and other.arrival < @departure
}

// The span of a room within its booking's, or of a guest within their room's.
pub fn Span.with_dates(self, arrival: Date?, departure: Date?) -> Span {
  claim result.arrival == if arrival is some(date) { date.day_number() } else { @arrival }
  claim result.departure == if departure is some(date) { date.day_number() } else { @departure }

  Span {
    arrival: arrival.map(date => date.day_number()) else @arrival,
    departure: departure.map(date => date.day_number()) else @departure,
  }
}

// The earliest of these nights that isn't one of `outer`'s.
pub fn Span.first_night_outside(self, outer: Span) -> Date? {
  proved require @arrival < @departure
  claim (result is none) == @fits_in(outer)

  if @arrival < outer.arrival { return Date.from_day_number(@arrival) }
  if @departure <= outer.departure { return none }
  Date.from_day_number(max(@arrival, outer.departure))
}

// The earliest of these nights that none of the parts has.
pub fn Span.first_gap(self, parts: [Span]) -> Date? {
  claim (result is none) == @is_covered_by(parts)
  claim if result is some(date) {
    gap = date.day_number()
    @includes(gap)
      and not any_includes(parts, gap)
      and every earlier in @arrival..gap { any_includes(parts, earlier) }
  }

  in_order = parts.sorted_by(each => each.arrival)
  var night = @arrival
  for at, part in in_order {
    invariant night >= @arrival

    // Each night before `night` has a part, and no part so far has that one.
    invariant every earlier in @arrival..night { any_includes(parts, earlier) }
    invariant every done in in_order[..at] { done.departure <= night }

    if part.arrival > night { break }
    night = max(night, part.departure)
  }

  if night < @departure { Date.from_day_number(night) } else { none }
}

pub spec fn Span.includes(self, night: Int) -> Bool { @arrival <= night < @departure }

// There's at least one night, and they're all `outer`'s.
pub spec fn Span.fits_in(self, outer: Span) -> Bool {
  outer.arrival <= @arrival < @departure <= outer.departure
}

pub spec fn Span.is_covered_by(self, parts: [Span]) -> Bool {
  every night in @arrival..@departure { any_includes(parts, night) }
}

pub spec fn any_includes(spans: [Span], night: Int) -> Bool {
  any span in spans { span.includes(night) }
}
