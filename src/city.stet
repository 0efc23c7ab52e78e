// A city's zones and the trips between them, and any fares that are held, read from the team's CSV
// files.
import csv
import unicode
import ./numbers { NonNegative, Positive, Rupiah, UnsplitFare }
import ./tariff { Tariff }

type Name = Text where not it.is_blank(), "can't be blank"

pub data Zone {
  name: Name,
  base_fare: UnsplitFare,          // The fare at which the zone's trips were counted.
  price_sensitivity: NonNegative,  // A fare that's 1% higher loses about this percent of requests.
}

Zone is csv.Csv { name as "zone" }

// Whether a fare loses any of the riders who ask for a ride at the base fare.
pub fn Zone.is_put_off_by(self, fare: Int) -> Bool {
  fare > @base_fare and @price_sensitivity > 0.0
}

pub data Route { trips_per_hour: NonNegative, minutes: Positive }

// `routes[from][to]` is there for every pair of zones, including a zone and itself.
pub data City { zones: List<Zone>, routes: List<List<Route>> }

pub data BadInput { message: Text }

data RouteRow { from: Name, to: Name, trips_per_hour: NonNegative, minutes: Positive }
RouteRow is csv.Csv

data HeldRow { zone: Name, fare: Rupiah? }
HeldRow is csv.Csv

data Header { columns: List<Text>, line: Int }

fn column_name(heading: Str) -> Text { heading.trim().lower_ascii() }

// A reader skips an empty line, but takes one of spaces or tabs for a row. So this empties those,
// unless they're inside a quoted cell. Every line keeps its number.
fn with_blank_lines_emptied(text: Str) -> Text {
  var lines = List<Text>(), quotes = 0
  for line in text.split('\n') {
    content = line.trim_prefix("\u{feff}").trim_suffix("\r")
    is_blank = quotes % 2 == 0 and content.bytes.all(c => c is ' ' | '\t')
    lines.push(if is_blank { line.replace(content, "") } else { line })
    quotes += line.count("\"")
  }

  lines.join("\n")
}

// A reader refuses any heading that's repeated, unless it's blank. So this blanks the repeats,
// apart from those of the `needed` columns, which would be ambiguous.
fn without_other_repeats(text: Str, needed: [Text]) -> Text {
  var header = csv.reader(text, ','), names = Set<Text>(), changes = List<csv.Change>()
  _ = header.next()
  for at, heading in header.row {
    name = column_name(heading)
    if not names.add(name) and not needed.has(name) {
      changes.push(:set(header.row_number, at, ""))
    }
  }

  if changes.is_empty() {
    text
  } else {
    csv.with_changes(text, csv.Writer.for_programs(','), changes)
  }
}

// Passes each row to `visit`, with the reader that's at it. Returns the header, if there is one.
fn each_row<T: csv.Csv + Owned>(text: Str, visit: fn(csv.Reader, T) fails BadInput) -> Header? {
  sheet = without_other_repeats(with_blank_lines_emptied(text), csv.column_names<T>()) catch e {
    fail BadInput { message: "{e}" }
  }

  var reader = csv.named_reader(sheet, ',') catch e { fail BadInput { message: "{e}" } }
  reader.rename_columns(column_name) catch e { fail BadInput { message: "{e}" } }

  header = Header { columns: reader.names, line: reader.line }
  while (reader.next() catch e { fail BadInput { message: "{e}" } }) {
    if reader.row.all(cell => cell.is_blank()) { continue }  // A spreadsheet saves these as ",,".
    row = reader.decode<T>(csv.RecordOptions { trim_cells: true }) catch e {
      fail BadInput { message: "{e}" }
    }

    visit(reader, row)
  }

  if header.columns.is_empty() { none } else { header }
}

fn bad_line(line: Int, message: Str) -> BadInput {
  BadInput { message: "{message}, on line {line}" }
}

pub spec fn names_differ(zones: [Zone]) -> Bool {
  every i in 0..zones.size {
    every j in 0..i {
      unicode.name_key(zones[i].name) != unicode.name_key(zones[j].name)
    }
  }
}

pub fn read_zones(text: Str) -> List<Zone> {
  claim if succeeds { names_differ(result) }

  var zones = List<Zone>(), names = Set<Text>()
  _ = each_row<Zone>(text, (reader, zone) => {
    invariant every listed in zones { names.has(unicode.name_key(listed.name)) }

    if not names.add(unicode.name_key(zone.name)) {
      fail bad_line(reader.line, "{zone.name} is listed twice")
    }

    zones.push(zone)
  })

  if zones.is_empty() { fail BadInput { message: "there are no zones" } }
  zones
}

// Every pair needs a row, even one without trips, because a driver may ride it empty.
pub fn read_trips(take zones: List<Zone>, text: Str) -> City {
  claim if succeeds { identical(result.zones, old zones) }

  var positions = Map<Text, Int>()
  for at, zone in zones { positions[unicode.name_key(zone.name)] = at }

  var listed = Map<(Int, Int), Route>()
  _ = each_row<RouteRow>(text, (reader, row) => {
    from = positions.get(unicode.name_key(row.from))
      else fail bad_line(reader.line, "{row.from} isn't in the zones file")
    to = positions.get(unicode.name_key(row.to))
      else fail bad_line(reader.line, "{row.to} isn't in the zones file")
    if listed.has((from, to)) {
      fail bad_line(reader.line, "{row.from} to {row.to} is listed twice")
    }

    listed[(from, to)] = Route { trips_per_hour: row.trips_per_hour, minutes: row.minutes }
  })

  var routes = List<List<Route>>()
  for from, start in zones {
    var row = List<Route>()
    for to, end in zones {
      row.push(listed.get((from, to)) else fail BadInput {
        message: "there's no row from {start.name} to {end.name}, and every pair needs its minutes",
      })
    }

    routes.push(row)
  }

  City { zones, routes }
}

// Returns the fares that are held, by each zone's name as the zones file spells it.
pub fn read_held_fares(zones: [Zone], tariff: Tariff, text: Str) -> Map<Text, Rupiah> {
  claim if succeeds {
    every _, fare in result { tariff.allows(fare) }
  }

  names = Map.of(zones, zone => (unicode.name_key(zone.name), Text(zone.name)))
  var held = Map<Text, Rupiah>(), listed = Set<Text>()
  header = each_row<HeldRow>(text, (reader, row) => {
    name = names.get(unicode.name_key(row.zone))
      else fail bad_line(reader.line, "{row.zone} isn't in the zones file")
    if not listed.add(name) { fail bad_line(reader.line, "{row.zone} is listed twice") }
    fare = row.fare else return

    // With only the two columns, there's no cell to leave out, so a split fare makes too many.
    if reader.row.size > 2 and UnsplitFare.of(fare) is none {
      fail bad_line(reader.line, "fare: must be 1000 or more, with no thousands mark")
    }

    if fare % tariff.step != 0 {
      fail bad_line(reader.line, "fare: {fare} isn't a multiple of --step")
    }

    if fare < tariff.floor { fail bad_line(reader.line, "fare: {fare} is under --floor") }
    if fare > tariff.ceiling { fail bad_line(reader.line, "fare: {fare} is over --ceiling") }
    held[name] = fare
  })

  // A file may have no rows. But one held fare with no header mustn't pass for a header alone.
  if header is some(Header { columns, line })
      and csv.column_names<HeldRow>().first_where(name => not columns.has(name)) is some(missing) {
    fail bad_line(line, "{missing}: there's no column with this name")
  }

  held
}

// The requests that start in a zone each hour, at its base fare.
pub fn City.base_requests(self, zone: Int) -> F64 {
  @routes[zone].sum(route => route.trips_per_hour)
}

pub fn City.base_fares(self) -> List<Rupiah> { @zones.map(zone => zone.base_fare) }

// The positions of the zones, in order of name. Names are compared as they're matched, so none tie.
pub fn City.name_order(self) -> List<Int> {
  claim is_permutation(result, range_list(0, @zones.size))
  claim every at in 1..result.size {
    unicode.name_key(@zones[result[at - 1]].name) <= unicode.name_key(@zones[result[at]].name)
  }

  List.filled_by(@zones.size, at => at).sorted_by(at => unicode.name_key(@zones[at].name))
}

// The same city, with the zone at `order[0]` first, and so on.
pub fn City.reordered(self, order: [Int]) -> City {
  claim result.zones.size == order.size and result.routes.size == order.size
  claim every at, from in order { identical(result.zones[at], @zones[from]) }
  claim every at, from in order {
    result.routes[at].size == order.size
      and every end, to in order { identical(result.routes[at][end], @routes[from][to]) }
  }

  City {
    zones: order.map(at => @zones[at]),
    routes: order.map(from => order.map(to => @routes[from][to])),
  }
}

pub fn City.in_name_order(self) -> City { @reordered(@name_order()) }

// However a city's zones are listed, it's the same city once they're in order of name.
pub proof fn listing_is_ignored(city: City, listing: [Int]) {
  spec positions = range_list(0, city.zones.size)

  require names_differ(city.zones), is_permutation(listing, positions)
  require city.reordered(listing).in_name_order() returns _, city.in_name_order() returns _
  require every zone in city.zones { unicode.name_key(zone.name) returns _ }

  claim identical(city.reordered(listing).in_name_order(), city.in_name_order())

  listed = city.reordered(listing)
  order = listed.name_order()
  keys = city.zones.map(zone => unicode.name_key(zone.name))
  prove every at in 0..listing.size {
    0 <= listing[at] < listing.size and 0 <= order[at] < listing.size
  }

  one_order_of_keys(keys, listing, city.name_order(), order)
  prove every at in 0..listing.size { listing[order[at]] == city.name_order()[at] }
  a = listed.reordered(order)
  b = city.reordered(city.name_order())
  prove identical(a.zones, b.zones)
  prove every at in 0..listing.size {
    every to in 0..listing.size { identical(a.routes[at][to], b.routes[at][to]) }
  }
}

// Keys that all differ have only one sorted order.
proof fn one_order_of_keys(keys: [Text], listing: [Int], order: [Int], listed_order: [Int]) {
  spec positions = range_list(0, keys.size)

  require is_permutation(listing, positions), is_permutation(order, positions)
  require is_permutation(listed_order, positions)
  require every i in 0..keys.size {
    every j in 0..i { keys[i] != keys[j] }
  }

  require every at in 1..keys.size { keys[order[at - 1]] <= keys[order[at]] }
  require every at in 1..keys.size {
    keys[listing[listed_order[at - 1]]] <= keys[listing[listed_order[at]]]
  }

  claim listed_order.map(at => listing[at]) == order

  permutation_map(listed_order, positions, at => listing[at])
  prove positions.map(at => listing[at]) == listing
  permutation_sorted(listed_order.map(at => listing[at]), order, (i, j) => keys[i] < keys[j])
}
