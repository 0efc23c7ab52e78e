import cli
import io
import system
import ./city { City, NonNegative, Positive, Rupiah, RupiahOrZero }
import ./equilibrium { NoBalance }
import ./layout
import ./market { Conditions, Fleet }
import ./pricing { Minutes, Problem }
import ./report { Report, TooLarge }
import ./tariff { Tariff }

// Finds zone fares at which riders' demand and drivers' choices of where to wait balance.
data Options {
  zones: cli.File,              // a CSV file with the columns zone, base_fare and price_sensitivity
  trips: cli.File,              // a CSV file with the columns from, to, trips_per_hour and minutes
  fleet: Fleet,                 // the number of drivers
  fuel: RupiahOrZero,           // the cost of fuel for an hour on the road
  floor: Rupiah,                // the lowest fare
  ceiling: Rupiah,              // the highest fare
  step: Rupiah,                 // fares are multiples of this
  target_wait: Minutes,         // the longest acceptable pickup wait, to a tenth of a minute
  pickup: NonNegative = 2.0,    // the ride to a rider, once a driver is found
  patience: Positive = 15.0,    // the search for a driver at which half of the riders give up
  min_earnings: Rupiah = 1000,  // drivers go offline rather than earn less in an hour
}
  where floor <= ceiling, "--floor is above --ceiling",
    floor <= ceiling / step * step, "no multiple of --step is between --floor and --ceiling",
    F64(target_wait.units) / 10.0 > pickup, "--target-wait has to be longer than --pickup"

Options is cli.Cli {
  zones as "ZONES"
  trips as "TRIPS"
  fleet as "--fleet DRIVERS"
  fuel as "--fuel RP"
  floor as "--floor RP"
  ceiling as "--ceiling RP"
  step as "--step RP"
  target_wait as "--target-wait MINUTES"
  pickup as "--pickup MINUTES"
  patience as "--patience MINUTES"
  min_earnings as "--min-earnings RP"
}

data Failure { exit_code: u8, message: Text }

fn read_file(file: cli.File) -> Text {
  io.read_text(file.path()) catch e { fail Failure { exit_code: 2, message: "{e.unquoted()}" } }
}

fn bad_file(file: cli.File, problem: city.BadInput) -> Failure {
  Failure { exit_code: 2, message: "{file.text()}: {problem.message}" }
}

fn read_city(options: Options) -> City {
  zones_text = read_file(options.zones)
  trips_text = read_file(options.trips)
  zones = city.read_zones(zones_text) catch e { fail bad_file(options.zones, e) }
  city.read_trips(zones, trips_text) catch e { fail bad_file(options.trips, e) }
}

fn read_problem(options: Options) -> Problem {
  Problem {
    city: read_city(options),
    conditions: Conditions {
      fleet: options.fleet,
      fuel_per_hour: F64(options.fuel),
      min_earnings_per_hour: F64(options.min_earnings),
      pickup_minutes: options.pickup,
      patience_minutes: options.patience,
    },
    tariff: Tariff { floor: options.floor, ceiling: options.ceiling, step: options.step },
    target: options.target_wait,
  }
}

fn run(options: Options) {
  problem = read_problem(options)
  found = Report(problem) catch e {
    reason = match e {
      NoBalance(_) => "the market couldn't be balanced"
      TooLarge(_) => "the results are too large to show"
    }

    fail Failure { exit_code: 1, message: "{reason}. Is an input far too large or too small?" }
  }

  output = layout.render(found)
  io.with_stdout(print => print(output)) catch e {
    fail Failure { exit_code: 3, message: "the output is incomplete: {e.text()}" }
  }
}

fn main() -> u8 {
  options = cli.read<Options>("fares") catch e { return cli.report(e) }
  run(options) catch failure {
    return io.report(failure.exit_code, "fares: {system.unquoted_line(failure.message)}")
  }

  0
}
