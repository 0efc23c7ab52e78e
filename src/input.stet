// Reads the team's three files: the zones, the trips and the held fares.
import csv
import unicode
import ./city { City, Name, Route, Zone, names_differ }
import ./numbers { NonNegative, Positive, Rupiah, UnsplitFare }
import ./sheet { BadInput, Header, bad_line, each_row }
import ./tariff { Tariff }

pub fn read_zones(text: Str) -> List<Zone> {
  claim if succeeds { names_differ(result) }

  var zones = List<Zone>(), names = Set<Text>()
  _ = each_row<Zone>(text, (reader, zone) => {
    invariant every listed in zones { names.has(unicode.name_key(listed.name)) }

    if not names.add(unicode.name_key(zone.name)) {
      fail bad_line(reader.line, "{zone.name} is listed twice")
    }

    zones.push(zone)
  })

  if zones.is_empty() { fail BadInput { message: "there are no zones" } }
  zones
}

data RouteRow { from: Name, to: Name, trips_per_hour: NonNegative, minutes: Positive }
RouteRow is csv.Csv

// Every pair needs a row, even one without trips, because a driver may ride it empty.
pub fn read_trips(take zones: List<Zone>, text: Str) -> City {
  claim if succeeds { identical(result.zones, old zones) }

  var positions = Map<Text, Int>()
  for at, zone in zones { positions[unicode.name_key(zone.name)] = at }

  var listed = Map<(Int, Int), Route>()
  _ = each_row<RouteRow>(text, (reader, row) => {
    from = positions.get(unicode.name_key(row.from))
      else fail bad_line(reader.line, "{row.from} isn't in the zones file")
    to = positions.get(unicode.name_key(row.to))
      else fail bad_line(reader.line, "{row.to} isn't in the zones file")
    if listed.has((from, to)) {
      fail bad_line(reader.line, "{row.from} to {row.to} is listed twice")
    }

    listed[(from, to)] = Route { trips_per_hour: row.trips_per_hour, minutes: row.minutes }
  })

  var routes = List<List<Route>>()
  for from, start in zones {
    var row = List<Route>()
    for to, end in zones {
      row.push(listed.get((from, to)) else fail BadInput {
        message: "there's no row from {start.name} to {end.name}, and every pair needs its minutes",
      })
    }

    routes.push(row)
  }

  City { zones, routes }
}

data HeldRow { zone: Name, fare: Rupiah? }
HeldRow is csv.Csv

// Returns the fares that are held, by each zone's name as the zones file spells it.
pub fn read_held_fares(zones: [Zone], tariff: Tariff, text: Str) -> Map<Text, Rupiah> {
  claim if succeeds {
    every _, fare in result { tariff.allows(fare) }
  }

  names = Map.of(zones, zone => (unicode.name_key(zone.name), Text(zone.name)))
  var held = Map<Text, Rupiah>(), listed = Set<Text>()
  header = each_row<HeldRow>(text, (reader, row) => {
    name = names.get(unicode.name_key(row.zone))
      else fail bad_line(reader.line, "{row.zone} isn't in the zones file")
    if not listed.add(name) { fail bad_line(reader.line, "{row.zone} is listed twice") }
    fare = row.fare else return

    // With only the two columns, there's no cell to leave out, so a split fare makes too many.
    if reader.row.size > 2 and UnsplitFare.of(fare) is none {
      fail bad_line(reader.line, "fare: must be 1000 or more, with no thousands mark")
    }

    if fare % tariff.step != 0 {
      fail bad_line(reader.line, "fare: {fare} isn't a multiple of --step")
    }

    if fare < tariff.floor { fail bad_line(reader.line, "fare: {fare} is under --floor") }
    if fare > tariff.ceiling { fail bad_line(reader.line, "fare: {fare} is over --ceiling") }
    held[name] = fare
  })

  // A file may have no rows. But one held fare with no header mustn't pass for a header alone.
  if header is some(Header { columns, line })
      and csv.column_names<HeldRow>().first_where(name => not columns.has(name)) is some(missing) {
    fail bad_line(line, "{missing}: there's no column with this name")
  }

  held
}
