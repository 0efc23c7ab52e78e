import cli
import io
import system
import ./city { City, Zone }
import ./comparison { Comparison }
import ./comparison_layout
import ./equilibrium { NoBalance }
import ./input
import ./market { Commission, Conditions, Fleet }
import ./numbers { NonNegative, Positive, Rupiah, RupiahOrZero }
import ./problem { Problem }
import ./report { Report }
import ./report_layout
import ./rounding { TooLarge }
import ./search { OutOfTries }
import ./sheet { BadInput }
import ./tariff { Tariff }
import ./wait { Minutes }

// Finds zone fares at which riders' demand and drivers' choices of where to wait balance.
data Options {
  zones: cli.File,  // a CSV file with the columns zone, base_fare and price_sensitivity
  trips: cli.File,  // a CSV file with the columns from, to, trips_per_hour and minutes
  fleet: Fleet,  // the number of drivers
  fuel: RupiahOrZero,  // the cost of fuel for an hour on the road
  floor: Rupiah,  // the lowest fare
  ceiling: Rupiah,  // the highest fare
  step: Rupiah,  // fares are multiples of this
  target_wait: Minutes,  // the longest acceptable pickup wait, to a tenth of a minute
  pickup: NonNegative = 2.0,  // the ride to a rider, once a driver is found
  patience: Positive = 15.0,  // the search for a driver at which half of the riders give up
  min_earnings: Rupiah = 1000,  // drivers go offline rather than earn less in an hour
  commission: Commission = 0,  // the platform's share of each fare, a whole number from 0 to 99
  hold: cli.File?,  // a CSV file with the columns zone and fare, for fares that can't move
  compare: Bool,  // also show today, with every zone at its base fare, and what changes
}
  where floor <= ceiling, "--floor is above --ceiling",
    floor <= ceiling / step * step, "no multiple of --step is between --floor and --ceiling",
    F64(target_wait.units) / 10.0 > pickup, "--target-wait has to be longer than --pickup"

Options is cli.Cli {
  zones as "ZONES"
  trips as "TRIPS"
  fleet as "--fleet DRIVERS"
  fuel as "--fuel RP"
  floor as "--floor RP"
  ceiling as "--ceiling RP"
  step as "--step RP"
  target_wait as "--target-wait MINUTES"
  pickup as "--pickup MINUTES"
  patience as "--patience MINUTES"
  min_earnings as "--min-earnings RP"
  commission as "--commission PERCENT"
  hold as "--hold FILE"
}

const hint = "Is an input far too large or too small?"

data Failure { exit_code: u8, message: Text }

fn read_file(file: cli.File) -> Text {
  io.read_text(file.path()) catch e { fail Failure { exit_code: 2, message: "{e.unquoted()}" } }
}

fn bad_file(file: cli.File, problem: BadInput) -> Failure {
  Failure { exit_code: 2, message: "{file.text()}: {problem.message}" }
}

fn read_city(options: Options) -> City {
  zones_text = read_file(options.zones)
  trips_text = read_file(options.trips)
  zones = input.read_zones(zones_text) catch e { fail bad_file(options.zones, e) }
  input.read_trips(zones, trips_text) catch e { fail bad_file(options.trips, e) }
}

fn read_held_fares(file: cli.File, zones: [Zone], tariff: Tariff) -> Map<Text, Rupiah> {
  text = read_file(file)
  input.read_held_fares(zones, tariff, text) catch e { fail bad_file(file, e) }
}

// Whether each of the problem's settings is the one that was asked for.
spec fn follows(problem: Problem, options: Options) -> Bool {
  conditions = problem.conditions
  conditions.fleet == options.fleet
    and conditions.fuel_per_hour == F64(options.fuel)
    and conditions.min_earnings_per_hour == F64(options.min_earnings)
    and conditions.pickup_minutes == options.pickup
    and conditions.patience_minutes == options.patience
    and conditions.commission == options.commission
    and problem.tariff.floor == options.floor
    and problem.tariff.ceiling == options.ceiling
    and problem.tariff.step == options.step
    and problem.target == options.target_wait
}

fn read_problem(options: Options) -> Problem {
  claim if succeeds {
    follows(result, options) and city.names_differ(result.city.zones) and result.allows_held_fares()
  }

  // The held fares are those that were read, and there are none without --hold.
  claim if succeeds and options.hold is none { result.held.is_empty() }
  claim if succeeds and options.hold is not none {
    any input.read_held_fares(_, _, _) returned held { identical(result.held, held) }
  }

  claim if fails failure { failure.exit_code == 2 }

  var problem = Problem {
    city: read_city(options),
    conditions: Conditions {
      fleet: options.fleet,
      fuel_per_hour: F64(options.fuel),
      min_earnings_per_hour: F64(options.min_earnings),
      pickup_minutes: options.pickup,
      patience_minutes: options.patience,
      commission: options.commission,
    },
    tariff: Tariff { floor: options.floor, ceiling: options.ceiling, step: options.step },
    target: options.target_wait,
  }

  if options.hold is some(file) {
    problem.held = read_held_fares(file, problem.city.zones, problem.tariff)
  }

  problem
}

fn run(options: Options) {
  // What's printed is the report on the problem that was read, and nothing else. With --compare
  // it's the same report, and then its comparison with today.
  claim if succeeds {
    any read_problem(asked) returned problem {
      identical(asked, options)
        and Report(problem) returns found
        and if options.compare {
          Comparison(problem, found) returns compared
            and io.printed()
              == report_layout.render(found).bytes + comparison_layout.render(compared).bytes
        } else {
          io.printed() == report_layout.render(found).bytes
        }
    }
  }

  claim if fails failure { failure.exit_code != 0 }

  problem = read_problem(options)
  found = Report(problem) catch e {
    message = match e {
      NoBalance(_) => "the market couldn't be balanced. {hint}"
      TooLarge(_) => "the results are too large to show. {hint}"
      OutOfTries(_) => "the fares didn't settle. Try a larger --step or a lower --ceiling"
    }

    fail Failure { exit_code: 1, message }
  }

  var output = report_layout.render(found)
  if options.compare {
    compared = Comparison(problem, found) catch e {
      cause = match e {
        NoBalance(_) => "today's market couldn't be balanced"
        TooLarge(_) => "today's numbers or the changes are too large to show"
      }

      fail Failure { exit_code: 1, message: "the comparison failed, since {cause}. {hint}" }
    }

    output.add(comparison_layout.render(compared))
  }

  io.with_stdout(print => print(output)) catch e {
    fail Failure { exit_code: 3, message: "the output is incomplete: {e.text()}" }
  }
}

// `cli.read` keeps only an option's last value, and --help would say that a list can be repeated.
// It refuses a value that looks like an option, so these words can be counted up to any `--`.
fn times_given(option: Str) -> Int {
  var times = 0
  for word in Env.args() {
    if word == "--" { break }
    if word.cut('=').0 == option { times += 1 }
  }

  times
}

fn main() -> u8 {
  claim run.calls.size <= 1
  claim before run(asked) {
    any cli.read<Options>(_, _, _, _, _) returned options { identical(asked, options) }
  }

  // Bad input, or a market that couldn't be balanced, gives an error and no table.
  claim if read_problem failed _ { result == 2 }
  claim if Report.new failed _ { result == 1 }
  claim if Comparison.new failed _ { result == 1 }
  claim if result == 1 or result == 2 { io.with_stdout never called }

  // A report that's missing or cut short is never passed off as a success.
  claim if run failed _ { result != 0 }

  claim never uses Stdout except [cli.read, cli.report, io.with_stdout]
  claim never uses io.with_stdout except [run]

  options = cli.read<Options>("fares") catch e { return cli.report(e) }
  if times_given("--hold") > 1 {
    return cli.report(cli.invalid("fares", "--hold can only be given once"))
  }

  run(options) catch failure {
    return io.report(failure.exit_code, "fares: {system.unquoted_line(failure.message)}")
  }

  0
}
