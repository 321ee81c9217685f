type Day = Int where 0 <= it <= 8

fn nights_of(span: Span) -> List<Date> {
  List.filled_by(max(span.night_count(), 0), at => Date.from_day_number(span.arrival + at))
}

test "the earliest night that no part has is found, in any order of the parts" (
  whole: (Day, Day),
  drawn: List<(Day, Day)>,
) {
  span = Span { arrival: whole.0, departure: whole.1 }
  parts = drawn.map(((arrival, departure)) => Span { arrival, departure })
  covered = parts.flat_map(part => nights_of(part))
  expect span.first_gap(parts) == nights_of(span).first_where(night => not covered.has(night))
}

test "the earliest night outside another span is found" {
  arrival = each(0..8)
  span = Span { arrival, departure: arrival + each(1..8) }
  outer = Span { arrival: 2, departure: 5 }
  expect span.first_night_outside(outer)
    == nights_of(span).first_where(night => not nights_of(outer).has(night))
}
