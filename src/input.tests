import random
import ./samples { CitySize, drawn_case }

const zones_header = "zone,base_fare,price_sensitivity\n"
const trips_header = "from,to,trips_per_hour,minutes\n"
const too_small = "must be 1000 or more, with no thousands mark"

fn two_zones(trips: Str) -> City {
  read_trips(read_zones(zones_header + "Kota,10000,0.5\nDepok,15000,1\n"), trips_header + trips)
}

fn zones_error(rows: Str) -> Text {
  _ = read_zones(zones_header + rows) catch e { return e.message }
  "accepted"
}

fn trips_error(rows: Str) -> Text {
  _ = two_zones(rows) catch e { return e.message }
  "accepted"
}

test "routes may come in any order, and keep their direction" {
  city = two_zones("Depok,Kota,90,40\nKota,Kota,50,8\nDepok,Depok,10.5,9\nKota,Depok,0,30\n")
  expect city.zones[1] == Zone { name: "Depok", base_fare: 15_000, price_sensitivity: 1.0 }
  expect city.routes[1][0] == Route { trips_per_hour: 90.0, minutes: 40.0 }
  expect city.routes[0][1] == Route { trips_per_hour: 0.0, minutes: 30.0 }
  expect city.base_requests(1) == 100.5
}

test "a spreadsheet's marks, spaces, capitals and blank rows are accepted" {
  zones = read_zones("\u{feff}Zone, Base_Fare ,price_sensitivity\r\n Kota , 9000,0\r\n,,\r\n")
  city = read_trips(zones, trips_header + "KOTA, kota ,5,8\n")
  expect city.zones.map(zone => zone.name) == ["Kota"]
}

test "a bad zone is refused" {
  expect zones_error("") == "there are no zones"
  expect zones_error("Kota,1000,1\nkota,1000,1\n") == "kota is listed twice, on line 3"
  expect zones_error(" ,1000,1\n") == "zone: can't be blank, on line 2"
  expect zones_error("Kota,0,1\n") == "base_fare: {too_small}, on line 2"
  expect zones_error("Kota,12.000,1\n") == "base_fare: must be a whole number, on line 2"
  expect zones_error("Kota,1000,-0.5\n")
    == "price_sensitivity: must be a number, 0 or more, on line 2"
  expect zones_error("Kota,1000,NaN\n")
    == "price_sensitivity: must be a number, 0 or more, on line 2"
  expect zones_error("Kota,1000,inf\n")
    == "price_sensitivity: must be a number, 0 or more, on line 2"
  expect zones_error("Kota,1\n")
    == "a row has a different number of cells than the header, on line 2"
}

test "a bad route is refused" {
  expect trips_error("Kota,Bogor,1,1\n") == "Bogor isn't in the zones file, on line 2"
  expect trips_error("Bogor,Kota,1,1\n") == "Bogor isn't in the zones file, on line 2"
  expect trips_error("Kota,Kota,1,1\nKota,Kota,2,2\n") == "Kota to Kota is listed twice, on line 3"
  expect trips_error("Kota,Kota,-1,1\n") == "trips_per_hour: must be a number, 0 or more, on line 2"
  expect trips_error("Kota,Kota,1,0\n") == "minutes: must be a number above 0, on line 2"
  expect trips_error("Kota,Kota,1,1e999\n") == "minutes: must be a number, on line 2"
  expect trips_error("Kota,Kota,1,1\n")
    == "there's no row from Kota to Depok, and every pair needs its minutes"
}

test "a city reads back exactly, with its columns in another order and among others" (
  seed: Int,
  size: CitySize<1, 12>,
) {
  city = drawn_case(:wild, seed, size).with_riders(:varied, seed).city
  var zones = "price_sensitivity,notes,base_fare,zone\n", trips = List<Text>()
  for from, zone in city.zones {
    zones.add("{zone.price_sensitivity},7,{zone.base_fare},{zone.name}\n")
    for to, route in city.routes[from] {
      trips.push("{route.minutes},{city.zones[to].name},km,{route.trips_per_hour},{zone.name}\n")
    }
  }

  var rng = random.new(seed)
  rng.shuffle(edit trips)
  expect read_trips(read_zones(zones), "minutes,to,unit,trips_per_hour,from\n" + trips.join(""))
    == city
}

fn header_error(text: Str) -> Text {
  _ = read_zones(text) catch e { return e.message }
  "accepted"
}

test "a header that's missing, short of a column or ambiguous is refused" {
  expect header_error("") == "there are no zones"
  expect header_error("Kota,9000,1\nDepok,9000,1\n")
    .starts_with("zone: there's no column with this name")
  expect header_error("zone,base_fare\nKota,9000\n")
    == "price_sensitivity: there's no column with this name, on line 2"
  expect header_error("zone,base_fare,{each("base_fare", "Base_Fare")}\nKota,9000,8000\n")
    == "two columns have the same name, on line 1"
}

test "two columns of notes may have the same heading" {
  expect read_zones("zone,base_fare,price_sensitivity,notes,notes\nKota,9000,1,a,b\n")
    == [Zone { name: "Kota", base_fare: 9_000, price_sensitivity: 1.0 }]
}

table OtherColumn | heading: Str {
  notes           | "notes"
  capitals        | " NOTES"
  quoted          | "\"km, by road\""
  blank           | ""
}

// The rows of a file, with the other columns put in at drawn places.
fn among_others(rows: [List<Text>], others: [OtherColumn], seed: Int) -> Text {
  var rng = random.new(seed), widened = copy rows
  for other in others {
    column = rng.below(widened[0].size + 1)
    for at, edit row in widened {
      row.insert(column, if at == 0 { other.heading } else { "7" })
    }
  }

  widened.map(row => row.join(",")).join("\n")
}

test "other columns make no difference, whatever their headings" (
  others: List<OtherColumn>,
  seed: Int,
) {
  zones =
    among_others([["zone", "base_fare", "price_sensitivity"], ["Kota", "9000", "1"]], others, seed)
  trips = among_others(
    [["from", "to", "trips_per_hour", "minutes"], ["Kota", "Kota", "5", "8"]],
    others,
    seed,
  )
  expect read_trips(read_zones(zones), trips) == City {
    zones: [Zone { name: "Kota", base_fare: 9_000, price_sensitivity: 1.0 }],
    routes: [[Route { trips_per_hour: 5.0, minutes: 8.0 }]],
  }
}

test "a blank number is refused, and never read as 0" {
  expect zones_error("Kota,,1\n") == "base_fare: is empty, but must be a whole number, on line 2"
  expect zones_error("Kota,1000,\n")
    == "price_sensitivity: is empty, but must be a number, on line 2"
  expect trips_error("Kota,Kota,,1\n")
    == "trips_per_hour: is empty, but must be a number, on line 2"
  expect trips_error("Kota,Kota,1,\n") == "minutes: is empty, but must be a number, on line 2"
}

test "a base fare that a comma has split is refused, even if the row leaves out its notes" {
  expect header_error("zone,base_fare,price_sensitivity,notes\nKota,12,000,0.5\n")
    == "base_fare: {too_small}, on line 2"
}

type Thousands = Int where 1_000 <= it <= 999_999_999

// Every way of writing an amount with thousands marks, with or without sen.
fn with_marks(amount: Int) -> Text {
  each(amount, amount / 1_000 * 1_000).with_commas().replace(",", each(",", ", ", "."))
    + each("", ".0", ".00", ",00", ",-")
}

test "a base fare with thousands marks is refused, whichever other cells its row leaves out" (
  amount: Thousands,
  seed: Int,
) {
  set_time_limit(120s)
  var rng = random.new(seed)
  var columns: List<(Text, Text)> = [
    ("zone", "Kota"),
    ("base_fare", with_marks(amount)),
    ("price_sensitivity", "1"),
    ("notes", "busy"),
    ("id", "7"),
  ]

  rng.shuffle(edit columns)
  header = columns.map(column => column.0).join(",")
  left_out = [each("notes", "id", "price_sensitivity"), each("id", "")]
  row = columns.filter(column => not left_out.has(column.0)).map(column => column.1).join(",")
  expect read_zones("{header}\n{row}\n") fails BadInput { .. }
}

type SmallFare = Int where 1 <= it <= 999

test "a base fare under Rp 1,000 is refused, whatever is beside it" (base_fare: SmallFare) {
  row = each("Kota,0.5,{base_fare},12", "Kota,1, {base_fare}, 120", "Kota,1.0,{base_fare},1200")
  expect header_error("zone,price_sensitivity,base_fare,id\n{row}\n")
    == "base_fare: {too_small}, on line 2"
  expect zones_error("Kota,{base_fare},1\n") == "base_fare: {too_small}, on line 2"
}

table Blank | text: Str {
  space     | " "
  tab       | "\t"
  mixed     | "  \t "
}

// Puts the blank lines in at drawn places. If they're `emptied`, they go in the same places.
fn with_blanks(rows: [Text], blanks: [Blank], seed: Int, emptied: Bool = false) -> Text {
  var rng = random.new(seed), lines = copy rows
  for blank in blanks {
    lines.insert(rng.below(lines.size + 1), if emptied { "" } else { blank.text })
  }

  mark = if rng.chance(0.5) { "\u{feff}" } else { "" }
  ending = if rng.chance(0.5) { "\r\n" } else { "\n" }
  mark + lines.join(ending) + if rng.chance(0.5) { ending } else { "" }
}

// The blank line in this name is between quotes, so it's part of the name.
const odd_name = "\"Kota \"\"Tua\n \t\r\nBaru\""

test "lines of spaces or tabs make no difference, anywhere in either file" (
  blanks: List<Blank>,
  seed: Int,
) {
  (name, read_as) = each(("Kota", "Kota"), (odd_name, "Kota \"Tua\n \t\r\nBaru"))
  zones = with_blanks(
    ["zone,base_fare,price_sensitivity,notes,notes", "{name},9000,1,\"a,b\",\"\""],
    blanks,
    seed,
  )
  trips = with_blanks(["from,to,trips_per_hour,minutes", "{name},{name},5,8"], blanks, ~seed)
  expect read_trips(read_zones(zones), trips) == City {
    zones: [Zone { name: read_as, base_fare: 9_000, price_sensitivity: 1.0 }],
    routes: [[Route { trips_per_hour: 5.0, minutes: 8.0 }]],
  }
}

test "a bad row among lines of spaces is refused just as it is among empty ones" (
  blanks: List<Blank>,
  seed: Int,
) {
  row = each("  Depok", " , ", "\" \"", "\"\"", "\u{a0}", " \r ", "De\"pok,1000,1", "kota,1000,1")
  rows: List<Text> = ["zone,base_fare,price_sensitivity", "Kota,9000,1", row, "Bogor,9000,1"]
  among_empty = with_blanks(rows, blanks, seed, emptied: true)
  line = 1 + (among_empty.lines().find(row) else panic("the row is there"))
  expect "{header_error(among_empty)} ".contains("on line {line} ")
  expect header_error(with_blanks(rows, blanks, seed)) == header_error(among_empty)
}

const usual = Tariff { floor: 8_200, ceiling: 30_300, step: 500 }

const any_fare = Tariff { floor: 1, ceiling: Int.max_value(), step: 1 }

fn held_in(text: Str, allowed: Tariff = usual) -> Map<Text, Rupiah> {
  zones = read_zones(zones_header + "Kota,10000,0.5\nDepok,15000,1\nKota Tua,9000,1\n")
  read_held_fares(zones, allowed, text)
}

fn held_error(text: Str, allowed: Tariff = usual) -> Text {
  _ = held_in(text, allowed) catch e { return e.message }
  "accepted"
}

test "a zone with a fare is held, and one that's left out or blank is free" {
  text = "\u{feff}Fare,note, Zone,note\r\n 8500 ,a, KOTA tua ,b\r\n \t\r\n,,,\r\n ,c,Depok,d\r\n"
  expect held_in(text) == Map.of_pairs([("Kota Tua", 8_500)])
  expect held_in("zone,fare\nDepok,30000\nKota,9000")
    == Map.of_pairs([("Kota", 9_000), ("Depok", 30_000)])
}

test "a file may hold no zones" {
  expect held_in(each("", " \n", "zone,fare", "zone,fare\n,\n", "zone,fare\nKota,\n")).is_empty()
}

test "a bad held fare is refused, on its line" {
  (rows, message) = each(
    ("Bogor,9000", "Bogor isn't in the zones file, on line 3"),
    ("Bogor,", "Bogor isn't in the zones file, on line 3"),
    ("Kota,9000\nKOTA,9000", "KOTA is listed twice, on line 4"),
    ("Kota,\nKota,9000", "Kota is listed twice, on line 4"),
    ("Kota,9000\nKota,", "Kota is listed twice, on line 4"),
    (",9000", "zone: can't be blank, on line 3"),
    ("Kota", "a row has a different number of cells than the header, on line 3"),
    ("Kota,9000.5", "fare: must be a whole number, on line 3"),
    ("Kota,9.000", "fare: must be a whole number, on line 3"),
    ("Kota,0", "fare: must be 1 or more, on line 3"),
    ("Kota,8200", "fare: 8200 isn't a multiple of --step, on line 3"),
    ("Kota,8000", "fare: 8000 is under --floor, on line 3"),
    ("Kota,30500", "fare: 30500 is over --ceiling, on line 3"),
  )
  expect held_error("zone,fare\n  \n{rows}\n") == message
}

test "held fares without their header are refused, and never ignored" {
  (text, message) = each(
    ("Kota,9000\n", "zone: there's no column with this name, on line 1"),
    ("\n \nKota,9000\n", "zone: there's no column with this name, on line 3"),
    ("zone,price\n", "fare: there's no column with this name, on line 1"),
    (
      "zone,price\nKota,9000\n",
      "fare: there's no column with this name (no field matches 'price'), on line 2",
    ),
    ("zone,fare,Fare\nKota,9000,\n", "two columns have the same name, on line 1"),
  )
  expect held_error(text) == message
}

test "a held fare with thousands marks is refused, even where any smaller fare is allowed" (
  amount: Thousands,
) {
  set_time_limit(120s)
  marked = with_marks(amount)
  text = each(
    "zone,fare\nKota,{marked}",
    "zone,fare\nKota,\"{marked}\"",
    "zone,fare,note\nKota,{marked}",
    "zone,note,fare\nKota,{marked}",
    "zone,fare,note,id\nKota,{marked}",
    "zone,note,id,fare\nKota,{marked}",
  )
  expect held_error(text, any_fare).ends_with("on line 2")
}

test "a held fare under Rp 1,000 is refused, unless its file has only the two columns" (
  small: SmallFare,
) {
  fare = each(small, 999)
  expect held_in(each("zone,fare\nKota,{fare}", "fare,zone\n{fare},Kota"), any_fare)
    == Map.of_pairs([("Kota", fare)])
  (header, rest) = each(("zone,fare,note", "as today"), ("zone,fare,note", ""), ("zone,fare,", ""))
  expect held_error("{header}\nDepok,1000,\nKota,{fare},{rest}", any_fare)
    == "fare: {too_small}, on line 3"
}

test "a fare with zeros after its point is read whole" {
  expect read_zones(zones_header + "Kota,22000.00,1")[0].base_fare == 22_000
  expect held_in("zone,fare,note\nKota,22000.00,") == Map.of_pairs([("Kota", 22_000)])
}
