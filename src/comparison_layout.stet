// Lays out a comparison with today as plain text.
import ./cells {
  lists, names_cell, no_earnings, number_cell, reads_as, shows_wait, summary_of, table_of,
  wait_cell,
}
import ./comparison { Comparison, Figure, ZoneChange }

// This goes below the report.
pub fn render(compared: Comparison) -> Text {
  claim result == "\n" + table_of(change_rows(compared)) + "\n" + summary_of(today_rows(compared))

  "\n" + table_of(change_rows(compared)) + "\n" + summary_of(today_rows(compared))
}

// A rise has a plus sign, and a fall has its minus sign.
spec fn shows_change(cell: [u8], change: Int) -> Bool {
  if change > 0 {
    cell.size > 0 and cell[0] == '+' and reads_as(cell[1..], change)
  } else {
    reads_as(cell, change)
  }
}

fn change_cell(change: Int) -> Text {
  claim shows_change(result, change)

  if change > 0 { "+" + number_cell(change) } else { number_cell(change) }
}

// Whether today's number is in the cell at `column`, and its change is in the next.
spec fn shows_figure(row: [Text], column: Int, figure: Figure) -> Bool {
  0 <= column < row.size - 1
    and reads_as(row[column], figure.today)
    and shows_change(row[column + 1], figure.change)
}

fn figure_cells(figure: Figure) -> List<Text> {
  [number_cell(figure.today), change_cell(figure.change)]
}

spec fn shows_zone_change(row: [Text], zone: ZoneChange) -> Bool {
  row.size == 8
    and row[0] == zone.name
    and shows_figure(row, 1, zone.fare)
    and shows_wait(row[3], zone.wait_today)
    and shows_figure(row, 4, zone.served)
    and shows_figure(row, 6, zone.drivers)
}

fn zone_change_row(zone: ZoneChange) -> List<Text> {
  claim shows_zone_change(result, zone)

  var row: List<Text> = [zone.name]
  row += figure_cells(zone.fare)
  row.push(wait_cell(zone.wait_today))
  row + figure_cells(zone.served) + figure_cells(zone.drivers)
}

fn change_rows(compared: Comparison) -> List<List<Text>> {
  spec is_anyone_offline =
    compared.offline.today > 0 or compared.offline.today + compared.offline.change > 0
  claim result.size == compared.zones.size + if is_anyone_offline { 3 } else { 2 }
  claim every at, zone in compared.zones { shows_zone_change(result[at + 1], zone) }
  claim if is_anyone_offline { shows_figure(result[result.size - 2], 6, compared.offline) }
  claim shows_figure(result[result.size - 1], 4, compared.served)
  claim shows_figure(result[result.size - 1], 6, compared.drivers)

  var rows: List<List<Text>> = [
    [
      "Zone", "Fare today", "Change", "Wait today", "Served today", "Change", "Drivers today",
      "Change",
    ],
  ]

  for zone in compared.zones { rows.push(zone_change_row(zone)) }
  if compared.offline.today > 0 or compared.offline.today + compared.offline.change > 0 {
    rows.push(["Offline", "", "", "", "", ""] + figure_cells(compared.offline))
  }

  totals = figure_cells(compared.served) + figure_cells(compared.drivers)
  rows.push(["All zones", "", "", ""] + totals)
  rows
}

fn change_note(change: Int) -> Text { " (change {change_cell(change)})" }

fn today_rows(compared: Comparison) -> List<List<Text>> {
  // The last row names each zone that misses the target today, and no other.
  spec names = compared.zones.filter(zone => zone.misses_today).map(zone => zone.name)
  claim result.size == 4 and result[3].size == 2 and lists(result[3][1], names)

  var earnings: Text = match compared.earnings_today {
    some(amount) => "Rp {amount.with_commas()} an hour"
    none => no_earnings
  }

  if compared.earnings_change is some(change) { earnings.add(change_note(change)) }
  paid = "Rp {compared.fares_paid.today.with_commas()} an hour"
  requests = compared.requests_today
  unserved = "{compared.unserved.today.with_commas()} of {requests.with_commas()} requests an hour"
  over = compared.zones.filter(zone => zone.misses_today).map(zone => zone.name)
  [
    ["Earnings today:", earnings],
    ["Fares paid today:", paid + change_note(compared.fares_paid.change)],
    ["Unserved today:", unserved + change_note(compared.unserved.change)],
    ["Over the target today:", names_cell(over)],
  ]
}
