// Lays out a report as plain text.
import unicode
import ./headcount { ZoneCount }
import ./pricing { Wait }
import ./report { Demand, Report }

pub fn render(report: Report) -> Text {
  [fares_table(report), drivers_table(report), summary(report)].join("\n")
}

fn numbers(counts: [Int]) -> List<Text> { counts.map(count => count.with_commas()) }

// The first column has names, and the next `number_columns` have numbers.
fn table_of(rows: [List<Text>], number_columns: Size) -> Text {
  unicode.format_table(
    rows,
    [unicode.Align.left] + List.filled(number_columns, unicode.Align.right),
  )
}

fn wait_cell(wait: Wait) -> Text {
  match wait {
    :no_riders => "no riders"
    :no_drivers => "no drivers"
    :minutes(minutes) => "{minutes}"
  }
}

fn demand_cells(demand: Demand) -> List<Text> {
  numbers([demand.requests, demand.served, demand.unserved(), demand.priced_out])
}

fn fares_table(report: Report) -> Text {
  var rows: List<List<Text>> = [
    ["Zone", "Fare (Rp)", "Wait (min)", "Requests/h", "Served/h", "Unserved/h", "Priced out/h"],
  ]

  for zone in report.zones {
    var row: List<Text> = [zone.name, zone.fare.with_commas(), wait_cell(zone.wait)]
    row += demand_cells(zone.demand)
    if zone.is_short { row.push("short of drivers") }
    rows.push(row)
  }

  rows.push(["All zones", "", ""] + demand_cells(report.total_demand()))
  table_of(rows, 6)
}

fn count_cells(count: ZoneCount) -> List<Text> {
  numbers([count.waiting, count.with_rider, count.riding_in, count.total()])
}

fn drivers_table(report: Report) -> Text {
  counts = report.drivers.zones
  var rows: List<List<Text>> = [["Zone", "Waiting", "On a ride", "Riding in empty", "Drivers"]]
  for at, zone in report.zones { rows.push([zone.name] + count_cells(counts[at])) }

  working = ZoneCount {
    waiting: counts.sum(count => count.waiting),
    with_rider: counts.sum(count => count.with_rider),
    riding_in: counts.sum(count => count.riding_in),
  }

  offline = report.drivers.offline
  if offline > 0 { rows.push(["Offline", "", "", "", offline.with_commas()]) }
  rows.push(
    ["Fleet"]
      + numbers([working.waiting, working.with_rider, working.riding_in, working.total() + offline])
  )
  table_of(rows, 4)
}

fn summary(report: Report) -> Text {
  earnings = match report.earnings {
    some(hour) =>
      "Rp {hour.after_fuel.with_commas()} an hour, after Rp {hour.fuel.with_commas()} of fuel"
    none => "none, since the whole fleet is offline"
  }

  demand = report.total_demand()
  unserved = "{demand.unserved().with_commas()} of {demand.requests.with_commas()} requests an hour"
  short = report.zones.filter(zone => zone.is_short).map(zone => zone.name)
  table_of(
    [
      ["Driver earnings:", earnings],
      ["Unserved demand:", unserved],
      ["Short of drivers:", if short.is_empty() { "no zones" } else { short.join(", ") }],
    ],
    0,
  )
}
