// This audit reads what's printed, as the team would, and checks it against the city and the
// options that were given. It takes only the fares on trust. It shares the solver with the program,
// which equilibrium.tests audits, but none of the search, the rounding or the layout.
import random
import server/scenarios { write_file }
import ../equilibrium { Equilibrium }
import ../main { Setup, setup_of, with_tool }
import ../market { Market }
import ../numbers { Rupiah }
import ../samples { Case, CitySize, Realism, drawn_case, drawn_held_fares }
import ../tariff { Tariff }

// Two spaces or more end a cell, so a row's blank cells are left out.
fn cells_of(table: Str) -> List<List<Text>> {
  table.lines().map(line => {
    line.split_text("  ").filter(cell => not cell.is_blank()).map(cell => "{cell.trim()}")
  })
}

fn tables_of(output: Str) -> List<List<List<Text>>> {
  output.split_text("\n\n").map(table => cells_of(table))
}

// The cells of a report, without its headings.
data Printed {
  riders: List<List<Text>>,  // A row for each zone.
  totals: List<Text>,
  drivers: List<List<Text>>,       // A row for each zone.
  offline_rows: List<List<Text>>,  // Whatever is between those and the fleet's.
  fleet: List<Text>,
  summary: List<List<Text>>,
}

fn read_report(output: Str) -> Printed {
  [riders, drivers, summary] = tables_of(output) else panic("there are three tables")
  end_of_zones = riders.size - 1
  Printed {
    riders: riders[1..end_of_zones],
    totals: riders[end_of_zones],
    drivers: drivers[1..end_of_zones],
    offline_rows: drivers[end_of_zones..drivers.size - 1],
    fleet: drivers[drivers.size - 1],
    summary,
  }
}

fn Printed.offline(self) -> Text {
  if @offline_rows is [row] { row[1] } else { "0" }
}

// It's none if the whole fleet is offline.
fn Printed.earnings(self) -> Int? { @summary[0][1].words().list()[1].replace(",", "").to_int() }

// The zones whose remark ends so.
fn Printed.zones_marked(self, ending: Str) -> List<Text> {
  @riders.filter(row => row[7..].join("").ends_with(ending)).map(row => row[0])
}

fn number(cell: Str) -> Int {
  cell.replace(",", "").to_int() else panic("{cell} is a number")
}

fn column_sum(rows: [List<Text>], column: Int) -> Int { rows.sum(row => number(row[column])) }

// `slack` is for rounding. The rest is the solver's error, which depends on the order of the zones.
fn is_about(cell: Str, exact: F64, slack: F64) -> Bool {
  (F64(number(cell)) - exact).abs() <= slack + 1e-4 * (exact.abs() + 1.0)
}

fn audit_riders(case: Case, asked: Asked, printed: Printed, found: Equilibrium) {
  for at, zone in case.city.zones {
    row = printed.riders[at]
    (fare, requests, served) = (number(row[1]), number(row[3]), number(row[4]))
    expect row[0] == zone.name
    expect fare % asked.step == 0 and asked.floor <= fare <= asked.ceiling

    counted = case.city.routes[at].sum(route => route.trips_per_hour)
    asking = counted * (F64(fare) / F64(zone.base_fare)).pow(-zone.price_sensitivity)
    search = case.city.routes[at][at].minutes / found.zones[at].waiting.sqrt()
    expect is_about(row[3], asking, 0.5)
    expect is_about(row[4], asking / (1.0 + search / case.conditions.patience_minutes), 0.5)
    expect served <= requests and number(row[5]) == requests - served
    if fare <= zone.base_fare {
      expect row[6] == "0"
    } else {
      expect F64(requests + number(row[6])) == counted.round()
    }

    misses = match row[2][..] {
      "no riders" => false
      "no drivers" => true
      else => {
        shown = row[2].to_float() else panic("a wait is a number")
        wait = case.conditions.pickup_minutes + search
        expect 0.999 * wait <= shown < 1.001 * wait + 0.1
        shown > F64(asked.target_tenths) / 10.0
      }
    }

    expect (row[2] == "no riders") == (counted == 0.0)
    expect row[2] != "no drivers" or found.zones[at].drivers() < 0.5
    is_highest = fare + asked.step > asked.ceiling
    if asked.held.get(zone.name) is some(held) {
      remark = if is_highest { "held, short of drivers" } else { "held, over the target" }
      expect fare == held and row[7..].join("") == if misses { remark } else { "held" }
    } else {
      expect row[7..].join("") == if misses { "short of drivers" } else { "" }
      expect not misses or is_highest
    }
  }

  sums = [3, 4, 5, 6].map(at => column_sum(printed.riders, at).with_commas())
  expect printed.totals == ["All zones"] + sums
}

fn audit_drivers(case: Case, printed: Printed, found: Equilibrium) {
  for at, zone in found.zones {
    row = printed.drivers[at]
    expect row[0] == case.city.zones[at].name
    expect number(row[1]) + number(row[2]) + number(row[3]) == number(row[4])
    expect is_about(row[4], zone.drivers(), 1.0)

    // These are shares of a total that has been rounded already.
    expect is_about(row[1], zone.waiting, 2.0) and is_about(row[2], zone.with_rider, 2.0)
    expect is_about(row[3], zone.riding_in, 2.0)
  }

  sums = [1, 2, 3].map(at => column_sum(printed.drivers, at).with_commas())
  expect printed.fleet == ["Fleet"] + sums + [case.conditions.fleet.with_commas()]
  offline = case.conditions.fleet - column_sum(printed.drivers, 4)
  expect offline >= 0 and is_about("{offline}", found.offline, 1.0)
  expect printed.offline_rows.size == if offline == 0 { 0 } else { 1 }
  if offline > 0 {
    expect printed.offline_rows[0] == ["Offline", offline.with_commas()]
  }
}

fn audit_earnings(case: Case, cell: Str, found: Equilibrium) {
  words = cell.words().list()
  hours = found.working() / 60.0
  percent = case.conditions.commission
  kept = found.takings * F64(percent) / 100.0
  expect is_about(words[1], (found.takings - kept - found.fuel) / hours, 1.0)
  expect is_about(words[6], found.fuel / hours, 1.0)
  expect words.size == if percent > 0 { 14 } else { 9 }
  commission = if percent > 0 { words[11] } else { "0" }
  expect is_about(commission, kept / hours, 1.0)

  // Every rupiah that riders pay goes to the driver, the fuel or the platform.
  shown = number(words[1]) + number(words[6]) + number(commission)
  expect is_about("{shown}", found.takings / hours, 1.5)

  // No driver takes home less than the minimum.
  expect F64(number(words[1])) >= 0.999 * case.conditions.min_earnings_per_hour - 1.5
}

data Asked {
  floor: Int,
  ceiling: Int,
  step: Int,
  target_tenths: Int,
  held: Map<Text, Rupiah> = Map(),
}

fn audit_report(case: Case, asked: Asked, printed: Printed) {
  expect printed.riders.size == case.city.zones.size
  fares = printed.riders.map(row => number(row[1]))
  found = equilibrium.solve(Market(case.city, case.conditions, fares))
  audit_riders(case, asked, printed, found)
  audit_drivers(case, printed, found)

  summary = printed.summary
  if column_sum(printed.drivers, 4) == 0 {
    expect summary[0][1] == "none, since the whole fleet is offline"
  } else {
    audit_earnings(case, summary[0][1], found)
  }

  expect summary[1][1] == "{printed.totals[3]} of {printed.totals[1]} requests an hour"
  short = printed.zones_marked("short of drivers")
  expect summary[2][1] == if short.is_empty() { "no zones" } else { short.join(", ") }
  over = printed.zones_marked("over the target")
  expect summary.size == if over.is_empty() { 3 } else { 4 }
  if not over.is_empty() { expect summary[3] == ["Over the target:", over.join(", ")] }
}

// Draws every option, and makes the case's conditions agree with them. The test runs both with a
// commission and without.
fn draw_options(edit case: Case, seed: Int) -> (Asked, Text) {
  var rng = random.new(seed)
  edit conditions = case.conditions
  conditions.fuel_per_hour = conditions.fuel_per_hour.round() + F64(rng.below(1_000))
  conditions.min_earnings_per_hour =
    conditions.min_earnings_per_hour.round() + F64(rng.below(20_000))
  conditions.pickup_minutes = 4.0 * rng.float()
  conditions.patience_minutes += rng.float()
  asked = Asked {
    floor: rng.between(4_000, 12_000),
    ceiling: rng.between(15_000, 30_000),
    step: rng.between(500, 3_000),
    target_tenths: rng.between(41, 90),
  }

  conditions.commission = each(0, 1 + rng.below(99))
  options = "--fleet {conditions.fleet} --fuel {conditions.fuel_per_hour}"
    + " --min-earnings {conditions.min_earnings_per_hour} --pickup {conditions.pickup_minutes}"
    + " --patience {conditions.patience_minutes} --floor {asked.floor} --ceiling {asked.ceiling}"
    + " --step {asked.step} --target-wait {F64(asked.target_tenths) / 10.0}"
    + " --commission {conditions.commission}"
  (asked, options)
}

// Draws every option, and runs the program on the case's city.
fn audit_run(take case: Case, seed: Int) {
  (asked, options) = draw_options(edit case, seed)
  with_tool(() => {
    result = setup_of(case.city, options).run()
    expect result.exit_code == 0 and result.stderr == ""
    audit_report(case, asked, read_report(result.stdout))
  })
}

test "every printed number follows from the files, the options and the fares" (
  seed: Int,
  size: CitySize<1, 5>,
  realism: Realism,
) with scenarios {
  case = drawn_case(realism, seed, size)
  audit_run(case.with_riders(:varied, seed), seed)
}

// "Zone 10" comes before "Zone 2", so these aren't listed in order of name.
test "every printed number passes the audit in a city of 12 zones" with scenarios {
  seed = each(1, 2, 3)
  audit_run(drawn_case(:plausible, seed, 12).with_riders(:varied, seed), seed)
}

// Its zones aren't listed in order of name, and some of them are held.
fn held_case(seed: Int, size: Size, realism: Realism) -> (Case, Asked, Setup) {
  var case = drawn_case(realism, seed, size).with_riders(:varied, seed), rng = random.new(seed)
  names = rng.sample(case.city.zones.map(zone => zone.name), size)
  for at, edit zone in case.city.zones { zone.name = names[at] }
  (asked, options) = draw_options(edit case, seed)
  tariff = Tariff { floor: asked.floor, ceiling: asked.ceiling, step: asked.step }
  held = drawn_held_fares(case.city, tariff, ~seed)
  (case, Asked { ..asked, held }, setup_of(case.city, options))
}

fn held_rows(held: Map<Text, Rupiah>) -> List<Text> { held.map((name, fare) => "{name},{fare}") }

fn held_file(rows: [Text]) -> Text { "zone,fare\n" + rows.join("\n") }

test "every printed number passes the audit around held fares, whatever the order of their rows" (
  seed: Int,
  size: CitySize<1, 5>,
  realism: Realism,
) with scenarios {
  (case, asked, setup) = held_case(seed, size, realism)
  rows = held_rows(asked.held)
  with_tool(() => {
    result = setup.run_holding(held_file(rows))
    expect result.exit_code == 0 and result.stderr == ""
    audit_report(case, asked, read_report(result.stdout))

    expect setup.run_holding(held_file(rows.reversed())) == result
  })
}

fn without_held_marks(output: Str) -> Text { output.replace("held, ", "").replace("  held", "") }

test "holding every zone at the fares of a report gives that report again" (
  seed: Int,
  size: CitySize<1, 5>,
  realism: Realism,
) with scenarios {
  (_, asked, setup) = held_case(seed, size, realism)
  hold = each("", "--hold held")
  with_tool(() => {
    write_file("held", held_file(held_rows(asked.held)))
    first = setup.run(hold)
    expect first.exit_code == 0

    rows = read_report(first.stdout).riders.map(row => "{row[0]},{number(row[1])}")
    again = setup.run_holding(held_file(rows))
    expect again.stdout.count("  held") == size
    expect without_held_marks(again.stdout) == without_held_marks(first.stdout)
  })
}

// This is how a change is written: +1,500, -40 or 0.
fn change_between(today: Int, planned: Int) -> Text {
  "{if planned > today { "+" } else { "" }}{(planned - today).with_commas()}"
}

// The two cells for a number, given its cell in each of two reports.
fn today_and_change(today: Str, planned: Str) -> List<Text> {
  [today, change_between(number(today), number(planned))]
}

fn audit_changes(today: Printed, planned: Printed, fleet: Int, rows: [List<Text>]) {
  size = today.riders.size
  for at, zone in today.riders {
    expect rows[at]
      == [zone[0]]
        + today_and_change(zone[1], planned.riders[at][1])
        + [zone[2]]
        + today_and_change(zone[4], planned.riders[at][4])
        + today_and_change(today.drivers[at][4], planned.drivers[at][4])
  }

  var rest = List<List<Text>>()
  if today.offline() != "0" or planned.offline() != "0" {
    rest.push(["Offline"] + today_and_change(today.offline(), planned.offline()))
  }

  served = today_and_change(today.totals[2], planned.totals[2])
  rest.push(["All zones"] + served + [fleet.with_commas(), "0"])
  expect rows[size..] == rest
  expect column_sum(rows[..size], 6) + number(today.offline()) == fleet
}

fn audit_today_lines(today: Printed, planned: Printed, rows: [List<Text>]) {
  earnings = match (today.earnings(), planned.earnings()) {
    (none, _) => "none, since the whole fleet is offline"
    (some(before), none) => "Rp {before.with_commas()} an hour"
    (some(before), some(after)) =>
      "Rp {before.with_commas()} an hour (change {change_between(before, after)})"
  }

  paid_today = today.riders.sum(row => number(row[1]) * number(row[4]))
  paid = planned.riders.sum(row => number(row[1]) * number(row[4]))
  unserved = change_between(number(today.totals[3]), number(planned.totals[3]))
  over = today.riders.filter(row => row[7] != "held").map(row => row[0])
  expect rows == [
    ["Earnings today:", earnings],
    [
      "Fares paid today:",
      "Rp {paid_today.with_commas()} an hour (change {change_between(paid_today, paid)})",
    ],
    [
      "Unserved today:",
      "{today.totals[3]} of {today.totals[1]} requests an hour (change {unserved})",
    ],
    ["Over the target today:", if over.is_empty() { "no zones" } else { over.join(", ") }],
  ]
}

// A step of one rupiah lets every zone be held at its base fare, which gives today as a report. The
// audit above checks that report, so here the comparison only has to agree with the two of them.
test "a comparison leads from a report on the base fares to the one above it" (
  seed: Int,
  size: CitySize<1, 5>,
  realism: Realism,
) with scenarios {
  (case, asked, setup) = held_case(seed, size, realism)
  hold = each("", "--hold held")
  base_fares = Map.of(case.city.zones, zone => (Text(zone.name), Rupiah(zone.base_fare)))
  with_tool(() => {
    write_file("held", held_file(held_rows(asked.held)))
    report = setup.run(hold)
    compared = setup.run("{hold} --compare")
    expect report.exit_code == 0 and compared.exit_code == 0 and compared.stderr == ""
    expect compared.stdout.starts_with("{report.stdout}\n")

    at_base =
      setup.run_holding(held_file(held_rows(base_fares)), "--floor 1 --ceiling 1000000000 --step 1")
    any_fare = Asked { ..asked, floor: 1, ceiling: 1_000_000_000, step: 1, held: base_fares }
    (today, planned) = (read_report(at_base.stdout), read_report(report.stdout))
    audit_report(case, any_fare, today)

    [_, _, _, changes, lines] = tables_of(compared.stdout) else panic("there are five tables")
    audit_changes(today, planned, case.conditions.fleet, changes[1..])
    audit_today_lines(today, planned, lines)
  })
}
