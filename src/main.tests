// These tests run the real main on a simulated machine.
import server/scenarios { CommandResult, run_command, start_command, write_file }

pub const zones_header = "zone,base_fare,price_sensitivity\n"
const trips_header = "from,to,trips_per_hour,minutes\n"

// The text of a city's two files, and the options that it's usually run with.
pub data Setup { zones: Text, trips: Text, options: Text }

// Puts the rows below their headers. To save room, a semicolon ends a row too.
pub fn Setup.new(zone_rows: Str, trip_rows: Str, options: Str) -> Setup {
  Setup {
    zones: zones_header + zone_rows.replace("; ", "\n"),
    trips: trips_header + trip_rows.replace("; ", "\n"),
    options,
  }
}

// An option that's given here overrides the usual one, since the program takes the last value.
pub fn Setup.run(self, options: Str = "") -> CommandResult {
  write_file("zones", @zones)
  write_file("trips", @trips)
  run_command("zones trips {@options} {options}")
}

// `held` is the text of the file of held fares.
pub fn Setup.run_holding(self, held: Str, options: Str = "") -> CommandResult {
  write_file("held", held)
  @run("--hold held {options}")
}

// The rows of a city's zones file and of its trips file.
pub fn file_rows(city: City) -> (List<Text>, List<Text>) {
  var zone_rows = List<Text>(), trip_rows = List<Text>()
  for from, zone in city.zones {
    zone_rows.push("{zone.name},{zone.base_fare},{zone.price_sensitivity}")
    for to, route in city.routes[from] {
      trip_rows.push("{zone.name},{city.zones[to].name},{route.trips_per_hour},{route.minutes}")
    }
  }

  (zone_rows, trip_rows)
}

pub fn setup_of(city: City, options: Str) -> Setup {
  (zone_rows, trip_rows) = file_rows(city)
  Setup(zone_rows.join("\n"), trip_rows.join("\n"), options)
}

// Everyone rides from Depok to Kota, as in the case that equilibrium.tests works by hand.
pub const commute = Setup(
  "Depok,10000,0; Kota,10000,0\n",
  "Depok,Depok,0,10; Depok,Kota,300,20; Kota,Depok,0,15; Kota,Kota,0,10\n",
  "--fleet 173 --fuel 6000 --floor 5000 --ceiling 10000 --step 500 --target-wait 3.5 --patience 8",
)

// Five requests a minute for rides of 10 minutes, at a fare that can't move.
pub const kota = Setup(
  "Kota,10000,0",
  "Kota,Kota,300,10",
  "--fleet 73 --fuel 6000 --floor 10000 --ceiling 10000 --step 500 --target-wait 7",
)

// Two towns that nobody rides between.
pub const towns = Setup(
  "Bekasi,22000,1.1; Tangerang,22000,1.2",
  "Bekasi,Bekasi,55,9; Bekasi,Tangerang,0,87; Tangerang,Bekasi,0,88; Tangerang,Tangerang,145,8",
  "--fleet 115 --fuel 3000 --floor 10000 --ceiling 35000 --step 500 --target-wait 5",
)

// Three zones in a line, where most riders head for Sudirman.
pub const corridor = Setup(
  "Sudirman,12000,0.5; Kemang,14000,0.6; Depok,22000,1.1",
  """
    Sudirman,Sudirman,300,10; Sudirman,Kemang,60,17; Sudirman,Depok,10,36
    Kemang,Sudirman,420,20; Kemang,Kemang,210,11; Kemang,Depok,40,26
    Depok,Sudirman,480,45; Depok,Kemang,260,32; Depok,Depok,320,14
    """,
  "--fleet 1250 --fuel 6000 --floor 10000 --ceiling 35000 --step 1000 --target-wait 5",
)

const example_zones: Str = embed "../example/zones.csv"
const example_trips: Str = embed "../example/trips.csv"
pub const example_held: Str = embed "../example/held.csv"

// The city that README.md shows.
pub const example = Setup {
  zones: example_zones,
  trips: example_trips,
  options: "--fleet 4500 --fuel 6000 --floor 10000 --ceiling 35000 --step 500 --target-wait 5",
}

// The machine starts with the files of `commute`, named zones and trips.
pub fn with_tool(scene: fn()) {
  scenarios.run(
    main,
    autostart: false,
    files: [("zones", commute.zones), ("trips", commute.trips)],
    scene,
  )
}

pub fn refused(message: Str) -> CommandResult {
  CommandResult { exit_code: 2, stderr: "fares: {message}\n" }
}

test "the whole report" with scenarios {
  stdout = """
    Zone       Fare (Rp)  Wait (min)  Requests/h  Served/h  Unserved/h  Priced out/h
    Depok         10,000         4.0         300       240          60             0  short of drivers
    Kota           5,000   no riders           0         0           0             0
    All zones                                300       240          60             0

    Zone   Waiting  On a ride  Riding in empty  Drivers
    Depok       25         88               60      173
    Kota         0          0                0        0
    Fleet       25         88               60      173

    Driver earnings:   Rp 8,740 an hour, after Rp 5,133 of fuel
    Unserved demand:   60 of 300 requests an hour
    Short of drivers:  Depok

    """
  with_tool(() => { expect commute.run() == CommandResult { stdout } })
}

test "drivers who can't earn the minimum are shown as offline" with scenarios {
  stdout = """
    Zone       Fare (Rp)  Wait (min)  Requests/h  Served/h  Unserved/h  Priced out/h
    Depok         10,000  no drivers         300         0         300             0  short of drivers
    Kota           5,000   no riders           0         0           0             0
    All zones                                300         0         300             0

    Zone     Waiting  On a ride  Riding in empty  Drivers
    Depok          0          0                0        0
    Kota           0          0                0        0
    Offline                                           173
    Fleet          0          0                0      173

    Driver earnings:   none, since the whole fleet is offline
    Unserved demand:   300 of 300 requests an hour
    Short of drivers:  Depok

    """
  with_tool(() => {
    expect commute.run("--min-earnings 20000") == CommandResult { stdout }
  })
}

test "an error names the file that's missing or wrong" with scenarios {
  with_tool(() => {
    expect run_command("zones lost {commute.options}") == refused("lost: no such file or folder")
    write_file("empty", "zone,base_fare,price_sensitivity\n")
    expect run_command("empty trips {commute.options}") == refused("empty: there are no zones")
    write_file("stray", commute.trips + "Kota,Bogor,1,60\n")
    expect run_command("zones stray {commute.options}")
      == refused("stray: Bogor isn't in the zones file, on line 6")
  })
}

test "an impossible option is refused" with scenarios {
  (option, message) = each(
    ("--fleet 0", "--fleet"),
    ("--fuel -1", "--fuel"),
    ("--fuel inf", "--fuel"),
    ("--step 0", "--step"),
    ("--floor 0", "--floor"),
    ("--patience 0", "--patience"),
    ("--min-earnings 0", "--min-earnings"),
    ("--target-wait 4.25", "--target-wait"),
    ("--floor 10500", "--floor is above --ceiling"),
    ("--step 10001", "no multiple of --step is between --floor and --ceiling"),
    ("--pickup 3.5", "--target-wait has to be longer than --pickup"),
  )
  with_tool(() => {
    result = commute.run("{option}")
    expect result.exit_code == 2 and result.stdout == ""
    expect result.stderr.starts_with("fares: {message}")
  })
}

test "a target that's only just longer than the pickup is accepted" with scenarios {
  pickup = each("3.4", "3.499")
  with_tool(() => { expect commute.run("--pickup {pickup}").exit_code == 0 })
}

test "a market that can't be balanced prints no numbers" with scenarios {
  zones = zones_header + "Depok,10000,5000\nKota,10000,0\n"
  with_tool(() => {
    expect Setup { ..commute, zones }.run() == CommandResult {
      exit_code: 1,
      stderr: "fares: the market couldn't be balanced. Is an input far too large or too small?\n",
    }
  })
}

test "a reader that goes away ends the tool with 141" with scenarios {
  with_tool(() => {
    process = start_command("zones trips {commute.options}")
    process.close_output()
    expect process.wait_for_exit(1m) == 141
  })
}

test "fuel and the minimum earnings have to be whole rupiah" with scenarios {
  (fuel, min_earnings, option) = each(
    ("6.000", "1000", "--fuel"),
    ("6000", "20.000", "--min-earnings"),
    ("6000.5", "1000", "--fuel"),
    ("6000", "1000.5", "--min-earnings"),
  )
  with_tool(() => {
    expect kota.run("--fuel {fuel} --min-earnings {min_earnings}")
      == refused("{option} has to be an integer (see --help)")
  })
}

test "fuel may be free, and the minimum earnings as low as 1" with scenarios {
  stdout = """
    Zone       Fare (Rp)  Wait (min)  Requests/h  Served/h  Unserved/h  Priced out/h
    Kota          10,000         4.0         300       240          60             0
    All zones                                300       240          60             0

    Zone   Waiting  On a ride  Riding in empty  Drivers
    Kota        25         48                0       73
    Fleet       25         48                0       73

    Driver earnings:   Rp 32,877 an hour, after Rp 0 of fuel
    Unserved demand:   60 of 300 requests an hour
    Short of drivers:  no zones

    """
  min_earnings = each("20000", "1")
  with_tool(() => {
    expect kota.run("--target-wait 4 --patience 8 --fuel 0 --min-earnings {min_earnings}")
      == CommandResult { stdout }
  })
}

test "lines of only spaces or tabs don't change the report" with scenarios {
  spaced = Setup {
    ..kota,
    zones: "  \n{zones_header}   \nKota,10000,0.5\n \t\n",
    trips: "{kota.trips}\n  ",
  }

  options = "--target-wait 4 --patience 8 --fuel 0 --min-earnings 20000"
  with_tool(() => {
    plain = kota.run(options)
    expect plain.exit_code == 0
    expect spaced.run(options) == plain
  })
}

test "a short row after a line of spaces is refused, on its own line" with scenarios {
  zones = zones_header + "Kota,10000,0.5\n   \n  Depok\n"
  with_tool(() => {
    expect Setup { ..kota, zones }.run()
      == refused("zones: a row has a different number of cells than the header, on line 4")
  })
}

type Thousands = Int where 1_000 <= it <= 999_999_999

// The options come from --help, so this covers any that's added later with RP as its value.
test "rupiah with a thousands mark are refused, wherever they're given" (amount: Thousands)
    with scenarios {
  mark = each(".", ",", " ", "'", "_")
  marked = each(amount, amount / 1_000 * 1_000).with_commas().replace(",", mark)
  with_tool(() => {
    help = run_command("--help").stdout
    options = help.lines().filter(line => line.contains(" RP ")).map(line => line.trim().cut(' ').0)
    expect options.size >= 5
    for option in options {
      expect commute.run("{option} \"{marked}\"")
        == refused("{option} has to be an integer (see --help)")
    }

    for cell in [marked, "\"{marked}\""] {
      result = Setup { ..kota, zones: "{zones_header}Kota,{cell},0" }.run()
      expect result.exit_code == 2 and result.stdout == ""
      expect result.stderr.starts_with("fares: zones: ") and result.stderr.ends_with("on line 2\n")
    }
  })
}

test "a base fare of 22,000.00 is refused, and one of 1000 isn't" with scenarios {
  zones =
    "zone,base_fare,price_sensitivity,notes\nTangerang,1000,1.2,promotion\nBekasi,22,000.00,1.1\n"
  with_tool(() => {
    expect Setup { ..towns, zones }.run()
      == refused("zones: base_fare: must be 1000 or more, with no thousands mark, on line 3")
  })
}

// The options come from --help, so this covers any that's added later.
test "no option drops a file that it's given, and the others take their last value" with scenarios {
  options = "zones trips {commute.options} --pickup 2 --min-earnings 1000 --commission 10"
  joiner = each(" ", "=")
  with_tool(() => {
    write_file("empty", "")
    once = run_command(options)
    expect once.exit_code == 0

    help = run_command("--help").stdout.lines().filter(line => line.starts_with("  --"))
    expect help.size >= 12
    for line in help {
      (option, some(value)) = line.trim().cut_text("  ").0.cut(' ') else continue
      if value == "FILE" {
        expect run_command("{option}{joiner}empty {options} {option} empty")
          == refused("{option} can only be given once (see --help)")
      } else {
        expect run_command("{option}{joiner}7 {options}") == once
      }
    }
  })
}

test "the pickup adds to the wait, and keeps drivers busy" with scenarios {
  // 25 drivers make the search 2 minutes, and 4 rides a minute of 5 + 10 minutes take 60 more.
  stdout = """
    Zone       Fare (Rp)  Wait (min)  Requests/h  Served/h  Unserved/h  Priced out/h
    Kota          10,000         7.0         300       240          60             0
    All zones                                300       240          60             0

    Zone   Waiting  On a ride  Riding in empty  Drivers
    Kota        25         60                0       85
    Fleet       25         60                0       85

    Driver earnings:   Rp 24,000 an hour, after Rp 4,235 of fuel
    Unserved demand:   60 of 300 requests an hour
    Short of drivers:  no zones

    """
  with_tool(() => {
    expect kota.run("--fleet 85 --patience 8 --pickup 5") == CommandResult { stdout }
  })
}

test "an option that's left out has the default that README.md gives" with scenarios {
  (option, default, other) =
    each(("--pickup", "2", "2.1"), ("--patience", "15", "14"), ("--min-earnings", "1000", "1001"))
  fleet = if option == "--min-earnings" { "--fleet 5000" } else { "--fleet 73" }
  with_tool(() => {
    left_out = kota.run(fleet)
    expect left_out.exit_code == 0
    expect kota.run("{fleet} {option} {default}") == left_out
    expect kota.run("{fleet} {option} {other}").stdout != left_out.stdout
  })
}

test "even one offline driver has a row" with scenarios {
  // 73 drivers earn Rp 28,931.5 an hour, so any more than that go offline.
  with_tool(() => {
    result = kota.run("--fleet 74 --patience 8 --min-earnings 28932")
    expect result.stdout.split_text("\n\n").get(1) == """
      Zone     Waiting  On a ride  Riding in empty  Drivers
      Kota          25         48                0       73
      Offline                                             1
      Fleet         25         48                0       74
      """
  })
}

test "results that are too large to show print no numbers" with scenarios {
  with_tool(() => {
    expect Setup("Kota,10000,0", "Kota,Kota,1e17,10", commute.options).run("--fleet 1000000")
      == CommandResult {
        exit_code: 1,
        stderr: "fares: the results are too large to show. Is an input far too large or too small?\n",
      }
  })
}
