// Reads the team's three files: the zones, the trips and the held fares.
import csv
import unicode
import ./city { City, Name, Route, Zone, names_differ }
import ./numbers { NonNegative, Positive, Rupiah, UnsplitFare }
import ./sheet { BadInput, bad_line, check_header, decode_row, each_row }
import ./tariff { Tariff }

pub fn read_zones(text: Str) -> List<Zone> {
  claim if succeeds { names_differ(result) }

  var zones = List<Zone>(), names = Set<Text>()
  each_row<Zone>(text, (reader, zone) => {
    invariant every listed in zones { names.has(unicode.name_key(listed.name)) }

    if not names.add(unicode.name_key(zone.name)) {
      fail bad_line(reader.line, "{zone.name} is listed twice")
    }

    zones.push(zone)
  })

  if zones.is_empty() { fail BadInput { message: "there are no zones" } }
  zones
}

data RouteRow { from: Name, to: Name, trips_per_hour: NonNegative, minutes: Positive }
RouteRow is csv.Csv

// Every pair needs a row, even one without trips, because a driver may ride it empty.
pub fn read_trips(take zones: List<Zone>, text: Str) -> City {
  claim if succeeds { identical(result.zones, old zones) }

  var positions = Map<Text, Int>()
  for at, zone in zones { positions[unicode.name_key(zone.name)] = at }

  var listed = Map<(Int, Int), Route>()
  each_row<RouteRow>(text, (reader, row) => {
    from = positions.get(unicode.name_key(row.from))
      else fail bad_line(reader.line, "{row.from} isn't in the zones file")
    to = positions.get(unicode.name_key(row.to))
      else fail bad_line(reader.line, "{row.to} isn't in the zones file")
    if listed.has((from, to)) {
      fail bad_line(reader.line, "{row.from} to {row.to} is listed twice")
    }

    listed[(from, to)] = Route { trips_per_hour: row.trips_per_hour, minutes: row.minutes }
  })

  var routes = List<List<Route>>()
  for from, start in zones {
    var row = List<Route>()
    for to, end in zones {
      row.push(listed.get((from, to)) else fail BadInput {
        message: "there's no row from {start.name} to {end.name}, and every pair needs its minutes",
      })
    }

    routes.push(row)
  }

  City { zones, routes }
}

data HeldRow { zone: Name, fare: Rupiah? }
HeldRow is csv.Csv

// Beside other columns, a held fare has a base fare's limit too. With only the two, there's no cell
// to leave out, so a split fare makes too many.
data WideHeldRow { fare: UnsplitFare }
WideHeldRow is csv.Csv

fn check_allowed(tariff: Tariff, fare: Rupiah, line: Int) {
  if fare % tariff.step != 0 {
    fail bad_line(line, "fare: {fare} isn't a multiple of --step")
  }

  if fare < tariff.floor { fail bad_line(line, "fare: {fare} is under --floor") }
  if fare > tariff.ceiling { fail bad_line(line, "fare: {fare} is over --ceiling") }
}

// Returns the fares that are held, by each zone's name as the zones file spells it.
pub fn read_held_fares(zones: [Zone], tariff: Tariff, text: Str) -> Map<Text, Rupiah> {
  claim if succeeds {
    every _, fare in result { tariff.allows(fare) }
  }

  names = Map.of(zones, zone => (unicode.name_key(zone.name), Text(zone.name)))
  var held = Map<Text, Rupiah>(), listed = Set<Text>()
  each_row<HeldRow>(text, (reader, row) => {
    name = names.get(unicode.name_key(row.zone))
      else fail bad_line(reader.line, "{row.zone} isn't in the zones file")
    if not listed.add(name) { fail bad_line(reader.line, "{row.zone} is listed twice") }
    written = row.fare else return
    fare = if reader.row.size > 2 { decode_row<WideHeldRow>(reader).fare } else { written }
    check_allowed(tariff, fare, reader.line)
    held[name] = fare
  })

  // A file may have no rows. But one held fare with no header mustn't pass for a header alone.
  if listed.is_empty() { check_header<HeldRow>(text) }
  held
}
