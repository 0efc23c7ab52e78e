import cli
import io
import system
import ./city { City }

// Reads a city's zones and trips.
data Options {
  zones: cli.File,  // a CSV file with the columns zone, base_fare and price_sensitivity
  trips: cli.File,  // a CSV file with the columns from, to, trips_per_hour and minutes
}

Options is cli.Cli { zones as "ZONES", trips as "TRIPS" }

data Failure { exit_code: u8, message: Text }

fn read_file(file: cli.File) -> Text {
  io.read_text(file.path()) catch e { fail Failure { exit_code: 2, message: "{e.unquoted()}" } }
}

fn bad_file(file: cli.File, problem: city.BadInput) -> Failure {
  Failure { exit_code: 2, message: "{file.text()}: {problem.message}" }
}

fn read_city(options: Options) -> City {
  zones_text = read_file(options.zones)
  trips_text = read_file(options.trips)
  zones = city.read_zones(zones_text) catch e { fail bad_file(options.zones, e) }
  city.read_trips(zones, trips_text) catch e { fail bad_file(options.trips, e) }
}

fn run(options: Options) {
  output = "{read_city(options).zones.size.with_noun("zone", "zones")}\n"
  io.with_stdout(print => print(output)) catch e {
    fail Failure { exit_code: 3, message: "the output is incomplete: {e.text()}" }
  }
}

fn main() -> u8 {
  options = cli.read<Options>("fares") catch e { return cli.report(e) }
  run(options) catch failure {
    return io.report(failure.exit_code, "fares: {system.unquoted_line(failure.message)}")
  }

  0
}
