// Puts odd values in every field of a booking's JSON, and compares what's refused with the list in
// NOTES.md. If this file has to change, so does that list.
import json
import ./booking { Booking }

// It has every field, and both kinds of deal and levy.
const full_booking = `
  {"arrival": "2027-07-01", "departure": "2027-07-02",
   "rooms": [{"name": "Garden", "nightly_rates": [100], "included_places": 1,
     "extra_guest": {"adult": 30, "children": [{"under": 12, "price": 10}]},
     "guests": [{"name": "Ann", "age": 41, "arrival": "2027-07-01", "departure": "2027-07-02"}],
     "meal_plan": {"name": "Breakfast", "prices": {"adult": 14}, "due": "prepaid"},
     "due": "prepaid", "arrival": "2027-07-01", "departure": "2027-07-02", "dearest_first": true}],
   "offers": [
     {"name": "Free night", "deal": {"free_night": {"one_in": 4, "at_most": 1}},
      "rooms": ["Garden"], "first_night": "2027-07-01"},
     {"name": "Sale", "deal": {"percent_off": 10}, "last_night": "2027-07-01"}],
   "service": {"percent": 10, "due": "prepaid"},
   "visitor_taxes": [
     {"name": "City tax", "levy": {"per_person": {"adult": 2}}, "max_nights": 7, "due": "prepaid"},
     {"name": "Bed tax", "levy": {"percent_of_room": 5}}]}
  `

type Kind = count | positive | price | percent | name | date | due | flag | list | object

// Each value, and the kinds of field that take it.
const values: List<(Text, List<Kind>)> = [
  ("2", [:count, :positive, :price, :percent]),
  ("0", [:count, :price, :percent]),
  ("-1", []),
  ("101", [:count, :positive, :price]),
  ("2.0", [:price, :percent]),
  ("2e0", [:price, :percent]),
  (`"2"`, [:price, :percent, :name]),
  (`"2e0"`, [:name]),
  (`"1,000"`, [:name]),
  (`"02"`, [:name]),
  ("2.50000", [:price, :percent]),
  ("2.0005", [:percent]),
  ("2.00005", []),
  ("92233720368547758.07", [:price]),
  ("92233720368547758.08", []),
  ("9223372036854775807", [:count, :positive]),
  ("9223372036854775808", []),
  (`"2028-02-29"`, [:date, :name]),
  (`"0000-01-01"`, [:date, :name]),
  (`"2027-02-29"`, [:name]),
  (`"2027-7-1"`, [:name]),
  (`"2027-07-01T00:00:00Z"`, [:name]),
  (`"10000-01-01"`, [:name]),
  (`"on_arrival"`, [:due, :name]),
  (`"Prepaid"`, [:name]),
  (`"\ud800"`, []),
  ("false", [:flag]),
  ("[]", [:list]),
  (`{}`, []),
]

// Each field, and the kind of value that it has.
const required: List<(Text, Kind)> = [
  ("arrival", :date),
  ("departure", :date),
  ("rooms", :list),
  ("rooms.0.name", :name),
  ("rooms.0.nightly_rates", :list),
  ("rooms.0.included_places", :count),
  ("rooms.0.extra_guest", :object),
  ("rooms.0.extra_guest.adult", :price),
  ("rooms.0.extra_guest.children.0.under", :count),
  ("rooms.0.extra_guest.children.0.price", :price),
  ("rooms.0.guests", :list),
  ("rooms.0.guests.0.name", :name),
  ("rooms.0.guests.0.age", :count),
  ("rooms.0.meal_plan.name", :name),
  ("rooms.0.meal_plan.prices", :object),
  ("offers.0.name", :name),
  ("offers.0.deal", :object),
  ("offers.0.deal.free_night", :object),
  ("offers.0.deal.free_night.one_in", :positive),
  ("offers.1.deal.percent_off", :percent),
  ("service.percent", :percent),
  ("visitor_taxes.0.name", :name),
  ("visitor_taxes.0.levy", :object),
  ("visitor_taxes.0.levy.per_person", :object),
  ("visitor_taxes.1.levy.percent_of_room", :percent),
]

// These may be left out, but can't be null.
const defaulted: List<(Text, Kind)> = [
  ("rooms.0.nightly_rates.0", :price),
  ("rooms.0.extra_guest.children", :list),
  ("rooms.0.due", :due),
  ("rooms.0.dearest_first", :flag),
  ("offers", :list),
  ("offers.0.rooms.0", :name),
  ("visitor_taxes", :list),
  ("visitor_taxes.0.due", :due),
]

// These may be left out, or be null.
const optional: List<(Text, Kind)> = [
  ("rooms.0.arrival", :date),
  ("rooms.0.departure", :date),
  ("rooms.0.guests.0.arrival", :date),
  ("rooms.0.guests.0.departure", :date),
  ("rooms.0.meal_plan", :object),
  ("rooms.0.meal_plan.due", :due),
  ("offers.0.deal.free_night.at_most", :positive),
  ("offers.0.rooms", :list),
  ("offers.0.first_night", :date),
  ("offers.1.last_night", :date),
  ("service", :object),
  ("service.due", :due),
  ("visitor_taxes.0.max_nights", :count),
]

// Whether the booking is read once this field has this JSON, or with none, is left out.
fn is_read_with(field: Str, value: Str?) -> Bool {
  var tree = json.parse(full_booking).tree()
  path = field.split('.').list()
  if value is none {
    expect tree.remove_at(path) is not none
  } else {
    expect tree.put_at(path, json.from_text("VALUE"))
  }

  _ = json.decode_strict<Booking>(tree.json().replace(`"VALUE"`, value else "")) catch _ {
    return false
  }

  true
}

test "each field takes just the values of its kind" {
  for (field, kind) in required + defaulted + optional {
    taken = values.filter(((value, _)) => is_read_with(field, value))
    expect (field, taken) == (field, values.filter(((_, kinds)) => kinds.has(kind)))
  }
}

test "a field may be left out unless it's required, and may be null only if it's optional" {
  for (field, _) in required {
    expect not is_read_with(field, none) and not is_read_with(field, "null")
  }

  for (field, _) in defaulted {
    expect is_read_with(field, none) and not is_read_with(field, "null")
  }

  for (field, _) in optional {
    expect is_read_with(field, none) and is_read_with(field, "null")
  }
}

test "a deal or a levy can't be of both kinds" {
  expect not is_read_with("offers.0.deal.percent_off", "10")
  expect not is_read_with("visitor_taxes.0.levy.percent_of_room", "5")
}

test "the text is one JSON object in UTF-8, which may follow a byte-order mark" {
  expect json.decode_strict<Booking>("\u{feff}" + full_booking) succeeds
  expect json.decode_strict<Booking>(full_booking + full_booking) fails json.Error { .. }
  expect json.decode_strict<Booking>("[{full_booking}]") fails json.Error { .. }
  expect json.decode_strict<Booking>(full_booking.bytes.replace("Ann", [0xe9])) fails json.Error {
    ..,
  }
}
