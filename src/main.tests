// Runs the real main on a simulated machine, for the tests in command/, and has the cities that
// they share.
import server/scenarios { CommandResult, run_command, write_file }

pub const zones_header = "zone,base_fare,price_sensitivity\n"
const trips_header = "from,to,trips_per_hour,minutes\n"

// The text of a city's two files, and the options that it's usually run with.
pub data Setup { zones: Text, trips: Text, options: Text }

// Puts the rows below their headers. To save room, a semicolon ends a row too.
pub fn Setup.new(zone_rows: Str, trip_rows: Str, options: Str) -> Setup {
  Setup {
    zones: zones_header + zone_rows.replace("; ", "\n"),
    trips: trips_header + trip_rows.replace("; ", "\n"),
    options,
  }
}

// An option that's given here overrides the usual one, since the program takes the last value.
pub fn Setup.run(self, options: Str = "") -> CommandResult {
  write_file("zones", @zones)
  write_file("trips", @trips)
  run_command("zones trips {@options} {options}")
}

// `held` is the text of the file of held fares.
pub fn Setup.run_holding(self, held: Str, options: Str = "") -> CommandResult {
  write_file("held", held)
  @run("--hold held {options}")
}

// The rows of a city's zones file and of its trips file.
pub fn file_rows(city: City) -> (List<Text>, List<Text>) {
  var zone_rows = List<Text>(), trip_rows = List<Text>()
  for from, zone in city.zones {
    zone_rows.push("{zone.name},{zone.base_fare},{zone.price_sensitivity}")
    for to, route in city.routes[from] {
      trip_rows.push("{zone.name},{city.zones[to].name},{route.trips_per_hour},{route.minutes}")
    }
  }

  (zone_rows, trip_rows)
}

pub fn setup_of(city: City, options: Str) -> Setup {
  (zone_rows, trip_rows) = file_rows(city)
  Setup(zone_rows.join("\n"), trip_rows.join("\n"), options)
}

// Everyone rides from Depok to Kota, as in the case that equilibrium.tests works by hand.
pub const commute = Setup(
  "Depok,10000,0; Kota,10000,0\n",
  "Depok,Depok,0,10; Depok,Kota,300,20; Kota,Depok,0,15; Kota,Kota,0,10\n",
  "--fleet 173 --fuel 6000 --floor 5000 --ceiling 10000 --step 500 --target-wait 3.5 --patience 8",
)

// Five requests a minute for rides of 10 minutes, at a fare that can't move.
pub const kota = Setup(
  "Kota,10000,0",
  "Kota,Kota,300,10",
  "--fleet 73 --fuel 6000 --floor 10000 --ceiling 10000 --step 500 --target-wait 7",
)

// Two towns that nobody rides between.
pub const towns = Setup(
  "Bekasi,22000,1.1; Tangerang,22000,1.2",
  "Bekasi,Bekasi,55,9; Bekasi,Tangerang,0,87; Tangerang,Bekasi,0,88; Tangerang,Tangerang,145,8",
  "--fleet 115 --fuel 3000 --floor 10000 --ceiling 35000 --step 500 --target-wait 5",
)

// Two copies of Kota's zone, an hour apart, that aren't listed in order of name.
pub const twins = Setup(
  "Tebet,10000,0; ancol,10000,0",
  "Tebet,Tebet,300,10; Tebet,ancol,0,60; ancol,Tebet,0,60; ancol,ancol,300,10",
  "--fleet 147 --fuel 6000 --floor 10000 --ceiling 20000 --step 500 --target-wait 5 --patience 8",
)

// Three zones in a line, where most riders head for Sudirman.
pub const corridor = Setup(
  "Sudirman,12000,0.5; Kemang,14000,0.6; Depok,22000,1.1",
  """
    Sudirman,Sudirman,300,10; Sudirman,Kemang,60,17; Sudirman,Depok,10,36
    Kemang,Sudirman,420,20; Kemang,Kemang,210,11; Kemang,Depok,40,26
    Depok,Sudirman,480,45; Depok,Kemang,260,32; Depok,Depok,320,14
    """,
  "--fleet 1250 --fuel 6000 --floor 10000 --ceiling 35000 --step 1000 --target-wait 5",
)

const example_zones: Str = embed "../example/zones.csv"
const example_trips: Str = embed "../example/trips.csv"
pub const example_held: Str = embed "../example/held.csv"

// The city that README.md shows.
pub const example = Setup {
  zones: example_zones,
  trips: example_trips,
  options: "--fleet 4500 --fuel 6000 --floor 10000 --ceiling 35000 --step 500 --target-wait 5",
}

// The machine starts with the files of `commute`, named zones and trips.
pub fn with_tool(scene: fn()) {
  scenarios.run(
    main,
    autostart: false,
    files: [("zones", commute.zones), ("trips", commute.trips)],
    scene,
  )
}

pub fn refused(message: Str) -> CommandResult {
  CommandResult { exit_code: 2, stderr: "fares: {message}\n" }
}
