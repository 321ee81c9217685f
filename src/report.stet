// Lays a quote out as a table for people to read.
import unicode
import zone
import ./money { Due, Payment }
import ./occupancy { Place }
import ./quote { Night, Quote }

// A label, and the cells under Prepaid, On arrival and Total.
type Row = List<Text>

pub fn text(quote: Quote) -> Text {
  var rows = List<Row>()
  for room in quote.rooms {
    rows.push([room.name, "Prepaid", "On arrival", "Total"])
    for night in room.nights { rows.append(night_rows(night, room.offer)) }
    rows.push(total_row("Total for {room.name}", room.payment))
    rows.push([])
  }

  rows.push(total_row("Total for the stay", quote.payment))
  unicode.format_table(rows, [:left, :right, :right, :right])
}

fn night_rows(night: Night, offer: Text?) -> List<Row> {
  var rows = List<Row>()
  rows.push(["  {zone.format("%a %-d %b %Y", night.date.start_of_day())}"])
  rows.push(item_row("Room rate", "{night.rate}", night.room.due))
  for place in night.places { rows.push(place_row(place, night.room.due)) }
  if offer is some(name) and night.discount is some(discount) {
    rows.push(item_row(name, "{-discount}", night.room.due))
  }

  for charge in night.other_charges() {
    rows.push(item_row(charge.name, "{charge.amount}", charge.due))
  }

  rows.push(total_row("    Total for the night", night.payment))
  rows
}

fn place_row(place: Place, due: Due) -> Row {
  amount = if place.is_included { "included" } else { "{place.extra_charge}" }
  item_row("{place.guest.name}, aged {place.guest.age}", amount, due)
}

fn item_row(label: Str, amount: Str, due: Due) -> Row {
  match due {
    :prepaid => ["    {label}", amount]
    :on_arrival => ["    {label}", "", amount]
  }
}

fn total_row(label: Str, payment: Payment) -> Row {
  [label, "{payment.prepaid}", "{payment.on_arrival}", "{payment.total}"]
}
