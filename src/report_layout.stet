// Lays out a report as plain text.
import ./cells {
  lists, names_cell, no_earnings, number_cell, number_in, reads_as, shows_wait, summary_of,
  table_of, wait_cell,
}
import ./demand { Demand }
import ./earnings { Earnings }
import ./headcount { ZoneCount }
import ./report { Report, ZoneLine }

pub fn render(report: Report) -> Text {
  proved require report.drivers.zones.size == report.zones.size and report.drivers.offline >= 0
  claim result
    == table_of(fare_rows(report))
      + "\n"
      + table_of(driver_rows(report))
      + "\n"
      + summary_of(summary_rows(report))

  [
    table_of(fare_rows(report)),
    table_of(driver_rows(report)),
    summary_of(summary_rows(report)),
  ].join("\n")
}

spec fn shows_demand(row: [Text], requests: Int, served: Int, priced_out: Int) -> Bool {
  row.size >= 7
    and reads_as(row[3], requests)
    and reads_as(row[4], served)
    and reads_as(row[5], requests - served)
    and reads_as(row[6], priced_out)
}

fn demand_cells(demand: Demand) -> List<Text> {
  [
    number_cell(demand.requests),
    number_cell(demand.served),
    number_cell(demand.unserved()),
    number_cell(demand.priced_out),
  ]
}

spec fn shows_zone(row: [Text], zone: ZoneLine) -> Bool {
  shows_demand(row, zone.demand.requests, zone.demand.served, zone.demand.priced_out)
    and row[0] == zone.name
    and reads_as(row[1], zone.fare)
    and shows_wait(row[2], zone.wait)
    and match (zone.is_held, zone.verdict) {
      (false, :meets_target) => row.size == 7
      (false, :over_target) => row.size == 8 and row[7] == "over the target"
      (false, :short) => row.size == 8 and row[7] == "short of drivers"
      (true, :meets_target) => row.size == 8 and row[7] == "held"
      (true, :over_target) => row.size == 8 and row[7] == "held, over the target"
      (true, :short) => row.size == 8 and row[7] == "held, short of drivers"
    }
}

fn zone_row(zone: ZoneLine) -> List<Text> {
  claim shows_zone(result, zone)

  var row: List<Text> = [zone.name, number_cell(zone.fare), wait_cell(zone.wait)]
  row += demand_cells(zone.demand)
  held = if zone.is_held { "held, " } else { "" }
  match zone.verdict {
    :meets_target => if zone.is_held { row.push("held") }
    :over_target => row.push("{held}over the target")
    :short => row.push("{held}short of drivers")
  }

  row
}

fn fare_rows(report: Report) -> List<List<Text>> {
  claim result.size == report.zones.size + 2
  claim every at, zone in report.zones { shows_zone(result[at + 1], zone) }
  claim shows_demand(
    result[result.size - 1],
    report.zones.sum(zone => zone.demand.requests),
    report.zones.sum(zone => zone.demand.served),
    report.zones.sum(zone => zone.demand.priced_out),
  )

  var rows: List<List<Text>> = [
    ["Zone", "Fare (Rp)", "Wait (min)", "Requests/h", "Served/h", "Unserved/h", "Priced out/h"],
  ]

  for zone in report.zones { rows.push(zone_row(zone)) }
  rows.push(["All zones", "", ""] + demand_cells(report.total_demand()))
  rows
}

spec fn shows_drivers(
  row: [Text],
  waiting: Int,
  with_rider: Int,
  riding_in: Int,
  all: Int,
) -> Bool {
  row.size == 5
    and reads_as(row[1], waiting)
    and reads_as(row[2], with_rider)
    and reads_as(row[3], riding_in)
    and reads_as(row[4], all)
}

// What a reader gets by adding up the last column.
spec fn drivers_shown(rows: [List<Text>]) -> Int {
  rows.sum(row => if row.size == 5 { number_in(row[4]) else 0 } else { 0 })
}

fn count_row(name: Str, count: ZoneCount, all: Int) -> List<Text> {
  claim shows_drivers(result, count.waiting, count.with_rider, count.riding_in, all)
  claim result[0] == name

  [
    name,
    number_cell(count.waiting),
    number_cell(count.with_rider),
    number_cell(count.riding_in),
    number_cell(all),
  ]
}

fn driver_rows(report: Report) -> List<List<Text>> {
  spec zones = report.drivers.zones
  spec fleet = headcount.drivers_in(zones) + report.drivers.offline
  proved require zones.size == report.zones.size and report.drivers.offline >= 0
  claim result.size == zones.size + if report.drivers.offline == 0 { 2 } else { 3 }
  claim every at, count in zones {
    shows_drivers(
      result[at + 1],
      count.waiting,
      count.with_rider,
      count.riding_in,
      count.waiting + count.with_rider + count.riding_in,
    ) and result[at + 1][0] == report.zones[at].name
  }

  claim shows_drivers(
    result[result.size - 1],
    zones.sum(count => count.waiting),
    zones.sum(count => count.with_rider),
    zones.sum(count => count.riding_in),
    fleet,
  )

  // Every driver is in one of the rows between the heading and the total.
  claim drivers_shown(result[1..result.size - 1]) == fleet

  counts = report.drivers.zones
  var rows: List<List<Text>> = [["Zone", "Waiting", "On a ride", "Riding in empty", "Drivers"]]
  for at, count in counts {
    invariant rows.size == at + 1 and drivers_shown(rows[1..]) == headcount.drivers_in(counts[..at])

    rows.push(count_row(report.zones[at].name, count, count.total()))
  }

  working = ZoneCount {
    waiting: counts.sum(count => count.waiting),
    with_rider: counts.sum(count => count.with_rider),
    riding_in: counts.sum(count => count.riding_in),
  }

  offline = report.drivers.offline
  if offline > 0 { rows.push(["Offline", "", "", "", number_cell(offline)]) }
  rows.push(count_row("Fleet", working, report.drivers.total()))
  rows
}

fn earnings_cell(hour: Earnings) -> Text {
  cell = "Rp {hour.take_home.with_commas()} an hour, after Rp {hour.fuel.with_commas()} of fuel"
  commission = hour.commission else return cell
  "{cell} and Rp {commission.with_commas()} of commission"
}

fn summary_rows(report: Report) -> List<List<Text>> {
  // The third row names each zone that's short, and no other. A fourth does so for those that are
  // over the target, if there are any.
  spec short_names = report.zones.filter(zone => zone.verdict is :short).map(zone => zone.name)
  spec over_names = report.zones.filter(zone => zone.verdict is :over_target).map(zone => zone.name)
  claim result.size == if over_names.is_empty() { 3 } else { 4 }
  claim result[2].size == 2 and lists(result[2][1], short_names)
  claim if not over_names.is_empty() { result[3].size == 2 and lists(result[3][1], over_names) }

  earnings = match report.earnings {
    some(hour) => earnings_cell(hour)
    none => no_earnings
  }

  demand = report.total_demand()
  unserved = "{demand.unserved().with_commas()} of {demand.requests.with_commas()} requests an hour"
  short = report.zones.filter(zone => zone.verdict is :short).map(zone => zone.name)
  over = report.zones.filter(zone => zone.verdict is :over_target).map(zone => zone.name)
  var rows: List<List<Text>> = [
    ["Driver earnings:", earnings],
    ["Unserved demand:", unserved],
    ["Short of drivers:", names_cell(short)],
  ]

  if not over.is_empty() { rows.push(["Over the target:", names_cell(over)]) }
  rows
}
