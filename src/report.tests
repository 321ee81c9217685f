// These tests read the printed table as the desk would, by where each cell stands on its line.
import time { Date }
import ./booking { Booking, Room, Tax }
import ./guest { Guest }
import ./plans { Plan }
import ./samples { by_age, fourth_night_free, room_at, stay_in }

// The label keeps its indent. The cells are under Prepaid, On arrival and Total, and may be empty.
data Line { label: Text, cells: List<Text> }

// A cell is in a column if it ends where that column's heading does.
fn read_table(table: Str) -> List<Line> {
  lines = table.lines()
  ends = ["Prepaid", "On arrival", "Total"].map(heading => {
    (lines[0].find_bytes(heading) else panic("a heading is missing")) + heading.size
  })

  lines.map(line => {
    var rest = line.pad_end(ends[2]), cells = List<Text>()
    expect rest.size == ends[2]
    for _, end in reverse ends {
      expect rest[end..].is_blank()
      cell = rest[..end].split_text("  ").last() else ""
      cells.insert(0, cell.trim())
      rest.truncate(end - cell.size)
    }

    Line { label: rest.trim_end(), cells }
  })
}

fn cents_in(cell: Str) -> Int {
  if cell == "" or cell == "included" { return 0 }

  expect cell.find('.') == cell.size - 3
  cell.replace(".", "").to_int() else panic("\"{cell}\" isn't an amount")
}

// Expects a line of totals to be the sums of the lines above it.
fn expect_sum(totals: Line, lines: [Line]) {
  prepaid = lines.sum(line => cents_in(line.cells[0]))
  on_arrival = lines.sum(line => cents_in(line.cells[1]))
  expect totals.cells.map(cell => cents_in(cell)) == [prepaid, on_arrival, prepaid + on_arrival]
}

test "each column's lines add up to the totals that are printed under them" (plan: Plan) {
  var night = List<Line>(), room = List<Line>(), stay = List<Line>()
  lines = read_table(text(Quote.of(plan.booking())))
  for line in lines[..lines.size - 1] {
    if line.label == "    Total for the night" {
      expect_sum(line, night)
      room.append(replace(edit night, []))
    } else if line.label.starts_with("Total for ") {
      expect_sum(line, room)
      stay.append(replace(edit room, []))
    } else if line.label.starts_with("    ") {
      night.push(line)
    }
  }

  expect night.is_empty() and room.is_empty()
  expect_sum(lines[lines.size - 1], stay)
}

fn heading_for(date: Date) -> Text {
  weekday = ["Mon", "Tue", "Wed", "Thu", "Fri", "Sat", "Sun"][date.weekday() - 1]
  month = "JanFebMarAprMayJunJulAugSepOctNovDec"[date.month * 3 - 3..date.month * 3]
  "  {weekday} {date.day} {month} {date.year.zero_pad(4)}"
}

fn item(label: Str, cell: Str, due: Due) -> Line {
  cells: List<Text> = if due == :prepaid { [cell, "", ""] } else { ["", cell, ""] }
  Line { label: "    {label}", cells }
}

fn totals(label: Str, payment: Payment) -> Line {
  Line { label, cells: ["{payment.prepaid}", "{payment.on_arrival}", "{payment.total}"] }
}

// The booking says which lines there have to be, and the quote says how much is on each.
fn expected_night(stay: Booking, room: Room, offer: Text?, night: Night) -> List<Line> {
  var lines: List<Line> = [
    Line { label: heading_for(night.date), cells: ["", "", ""] },
    item("Room rate", "{night.rate}", room.due),
  ]

  for place in night.places {
    cell = if place.is_included { "included" } else { "{place.extra_charge}" }
    lines.push(item("{place.guest.name}, aged {place.guest.age}", cell, room.due))
  }

  if night.discount is some(discount) {
    cell = if discount == 0 { "0.00" } else { "-{discount}" }
    lines.push(item(offer else "an offer", cell, room.due))
  }

  if room.meal_plan is some(plan) {
    lines.push(item(plan.name, "{night.meals?.amount else 0}", plan.due else room.due))
  }

  if stay.service is some(service) {
    lines.push(item("Service", "{night.service?.amount else 0}", service.due else room.due))
  }

  for at, tax in stay.visitor_taxes {
    lines.push(item(tax.name, "{night.taxes[at].amount}", tax.due))
  }

  lines + [totals("    Total for the night", night.payment)]
}

test "every room, night, guest and charge has its line, even if it costs nothing" (plan: Plan) {
  stay = plan.booking()
  quoted = Quote.of(stay)

  var expected = List<Line>()
  for at, room in stay.rooms {
    priced = quoted.rooms[at]
    expected.push(Line { label: room.name, cells: ["Prepaid", "On arrival", "Total"] })
    for night in priced.nights {
      expected.append(expected_night(stay, room, priced.offer, night))
    }

    expected.push(totals("Total for {room.name}", priced.payment))
    expected.push(Line { label: "", cells: ["", "", ""] })
  }

  expect read_table(text(quoted)) == expected + [totals("Total for the stay", quoted.payment)]
}

test "a tax that has stopped is listed as 0.00" {
  tax = Tax { name: "City tax", levy: :per_person(by_age(3, 1)), max_nights: 2 }
  stay = Booking { ..stay_in([room_at([90, 90, 90, 90])]), visitor_taxes: [tax] }
  lines = read_table(text(Quote.of(stay))).filter(line => line.label == "    City tax")
  expect lines.map(line => line.cells[1]) == ["3.00", "3.00", "0.00", "0.00"]
}

test "an offer that saves nothing isn't shown" {
  stay = Booking { ..stay_in([room_at([90, 0, 90, 90])]), offers: [fourth_night_free()] }
  expect text(Quote.of(stay)) == text(Quote.of(Booking { ..stay, offers: [] }))
}

test "a name can't add a line to the table, or move the cursor" {
  name = "Ann\nTotal for the stay\r\u{1b}[2A"
  room = Room { ..room_at([90], name), guests: [Guest { name, age: 40 }] }
  printed = text(Quote.of(stay_in([room])))
  expect printed.lines().size == text(Quote.of(stay_in([room_at([90])]))).lines().size
  expect not printed.has('\r') and not printed.contains("\u{1b}")
}
