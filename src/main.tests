// These tests run the real main on a simulated machine.
import server/scenarios { CommandResult, run_command, start_command, write_file }

pub const zones_header = "zone,base_fare,price_sensitivity\n"
const trips_header = "from,to,trips_per_hour,minutes\n"

// The text of a city's two files, and the options that it's usually run with.
pub data Setup { zones: Text, trips: Text, options: Text }

// Puts the rows below their headers. To save room, a semicolon ends a row too.
pub fn Setup.new(zone_rows: Str, trip_rows: Str, options: Str) -> Setup {
  Setup {
    zones: zones_header + zone_rows.replace("; ", "\n"),
    trips: trips_header + trip_rows.replace("; ", "\n"),
    options,
  }
}

// An option that's given here overrides the usual one, since the program takes the last value.
pub fn Setup.run(self, options: Str = "") -> CommandResult {
  write_file("zones", @zones)
  write_file("trips", @trips)
  run_command("zones trips {@options} {options}")
}

// `held` is the text of the file of held fares.
pub fn Setup.run_holding(self, held: Str, options: Str = "") -> CommandResult {
  write_file("held", held)
  @run("--hold held {options}")
}

// The rows of a city's zones file and of its trips file.
pub fn file_rows(city: City) -> (List<Text>, List<Text>) {
  var zone_rows = List<Text>(), trip_rows = List<Text>()
  for from, zone in city.zones {
    zone_rows.push("{zone.name},{zone.base_fare},{zone.price_sensitivity}")
    for to, route in city.routes[from] {
      trip_rows.push("{zone.name},{city.zones[to].name},{route.trips_per_hour},{route.minutes}")
    }
  }

  (zone_rows, trip_rows)
}

pub fn setup_of(city: City, options: Str) -> Setup {
  (zone_rows, trip_rows) = file_rows(city)
  Setup(zone_rows.join("\n"), trip_rows.join("\n"), options)
}

// Everyone rides from Depok to Kota, as in the case that equilibrium.tests works by hand.
pub const commute = Setup(
  "Depok,10000,0; Kota,10000,0\n",
  "Depok,Depok,0,10; Depok,Kota,300,20; Kota,Depok,0,15; Kota,Kota,0,10\n",
  "--fleet 173 --fuel 6000 --floor 5000 --ceiling 10000 --step 500 --target-wait 3.5 --patience 8",
)

// Five requests a minute for rides of 10 minutes, at a fare that can't move.
pub const kota = Setup(
  "Kota,10000,0",
  "Kota,Kota,300,10",
  "--fleet 73 --fuel 6000 --floor 10000 --ceiling 10000 --step 500 --target-wait 7",
)

// Two towns that nobody rides between.
pub const towns = Setup(
  "Bekasi,22000,1.1; Tangerang,22000,1.2",
  "Bekasi,Bekasi,55,9; Bekasi,Tangerang,0,87; Tangerang,Bekasi,0,88; Tangerang,Tangerang,145,8",
  "--fleet 115 --fuel 3000 --floor 10000 --ceiling 35000 --step 500 --target-wait 5",
)

// Three zones in a line, where most riders head for Sudirman.
pub const corridor = Setup(
  "Sudirman,12000,0.5; Kemang,14000,0.6; Depok,22000,1.1",
  """
    Sudirman,Sudirman,300,10; Sudirman,Kemang,60,17; Sudirman,Depok,10,36
    Kemang,Sudirman,420,20; Kemang,Kemang,210,11; Kemang,Depok,40,26
    Depok,Sudirman,480,45; Depok,Kemang,260,32; Depok,Depok,320,14
    """,
  "--fleet 1250 --fuel 6000 --floor 10000 --ceiling 35000 --step 1000 --target-wait 5",
)

const example_zones: Str = embed "../example/zones.csv"
const example_trips: Str = embed "../example/trips.csv"
pub const example_held: Str = embed "../example/held.csv"

// The city that README.md shows.
pub const example = Setup {
  zones: example_zones,
  trips: example_trips,
  options: "--fleet 4500 --fuel 6000 --floor 10000 --ceiling 35000 --step 500 --target-wait 5",
}

// The machine starts with the files of `commute`, named zones and trips.
pub fn with_tool(scene: fn()) {
  scenarios.run(
    main,
    autostart: false,
    files: [("zones", commute.zones), ("trips", commute.trips)],
    scene,
  )
}

pub fn refused(message: Str) -> CommandResult {
  CommandResult { exit_code: 2, stderr: "fares: {message}\n" }
}

test "the whole report" with scenarios {
  stdout = """
    Zone       Fare (Rp)  Wait (min)  Requests/h  Served/h  Unserved/h  Priced out/h
    Depok         10,000         4.0         300       240          60             0  short of drivers
    Kota           5,000   no riders           0         0           0             0
    All zones                                300       240          60             0

    Zone   Waiting  On a ride  Riding in empty  Drivers
    Depok       25         88               60      173
    Kota         0          0                0        0
    Fleet       25         88               60      173

    Driver earnings:   Rp 8,740 an hour, after Rp 5,133 of fuel
    Unserved demand:   60 of 300 requests an hour
    Short of drivers:  Depok

    """
  with_tool(() => { expect commute.run() == CommandResult { stdout } })
}

test "drivers who can't earn the minimum are shown as offline" with scenarios {
  stdout = """
    Zone       Fare (Rp)  Wait (min)  Requests/h  Served/h  Unserved/h  Priced out/h
    Depok         10,000  no drivers         300         0         300             0  short of drivers
    Kota           5,000   no riders           0         0           0             0
    All zones                                300         0         300             0

    Zone     Waiting  On a ride  Riding in empty  Drivers
    Depok          0          0                0        0
    Kota           0          0                0        0
    Offline                                           173
    Fleet          0          0                0      173

    Driver earnings:   none, since the whole fleet is offline
    Unserved demand:   300 of 300 requests an hour
    Short of drivers:  Depok

    """
  with_tool(() => {
    expect commute.run("--min-earnings 20000") == CommandResult { stdout }
  })
}

test "an error names the file that's missing or wrong" with scenarios {
  with_tool(() => {
    expect run_command("zones lost {commute.options}") == refused("lost: no such file or folder")
    write_file("empty", "zone,base_fare,price_sensitivity\n")
    expect run_command("empty trips {commute.options}") == refused("empty: there are no zones")
    write_file("stray", commute.trips + "Kota,Bogor,1,60\n")
    expect run_command("zones stray {commute.options}")
      == refused("stray: Bogor isn't in the zones file, on line 6")
  })
}

test "an impossible option is refused" with scenarios {
  (option, message) = each(
    ("--fleet 0", "--fleet"),
    ("--fuel -1", "--fuel"),
    ("--fuel inf", "--fuel"),
    ("--step 0", "--step"),
    ("--floor 0", "--floor"),
    ("--patience 0", "--patience"),
    ("--min-earnings 0", "--min-earnings"),
    ("--target-wait 4.25", "--target-wait"),
    ("--floor 10500", "--floor is above --ceiling"),
    ("--step 10001", "no multiple of --step is between --floor and --ceiling"),
    ("--pickup 3.5", "--target-wait has to be longer than --pickup"),
  )
  with_tool(() => {
    result = commute.run("{option}")
    expect result.exit_code == 2 and result.stdout == ""
    expect result.stderr.starts_with("fares: {message}")
  })
}

test "a target that's only just longer than the pickup is accepted" with scenarios {
  pickup = each("3.4", "3.499")
  with_tool(() => { expect commute.run("--pickup {pickup}").exit_code == 0 })
}

test "a market that can't be balanced prints no numbers" with scenarios {
  zones = zones_header + "Depok,10000,5000\nKota,10000,0\n"
  with_tool(() => {
    expect Setup { ..commute, zones }.run() == CommandResult {
      exit_code: 1,
      stderr: "fares: the market couldn't be balanced. Is an input far too large or too small?\n",
    }
  })
}

test "a reader that goes away ends the tool with 141" with scenarios {
  with_tool(() => {
    process = start_command("zones trips {commute.options}")
    process.close_output()
    expect process.wait_for_exit(1m) == 141
  })
}

test "the earnings are after the commission, which is shown beside the fuel" with scenarios {
  stdout = """
    Zone       Fare (Rp)  Wait (min)  Requests/h  Served/h  Unserved/h  Priced out/h
    Sudirman      10,000         3.2         405       377          28             0
    Kemang        14,000         4.1         670       591          79             0
    Depok         25,000         4.9         921       775         146           139
    All zones                              1,996     1,743         253           139

    Zone      Waiting  On a ride  Riding in empty  Drivers
    Sudirman       81         87                0      168
    Kemang         30        192               44      266
    Depok          24        445              297      766
    Fleet         135        724              341    1,200

    Driver earnings:   Rp 20,940 an hour, after Rp 0 of fuel and Rp 5,235 of commission
    Unserved demand:   253 of 1,996 requests an hour
    Short of drivers:  no zones

    """
  with_tool(() => {
    expect corridor.run("--fleet 1200 --fuel 0 --commission 20") == CommandResult { stdout }
  })
}

test "the ceiling is on what the rider pays, commission and all" with scenarios {
  stdout = """
    Zone       Fare (Rp)  Wait (min)  Requests/h  Served/h  Unserved/h  Priced out/h
    Sudirman      10,000         3.3         405       373          32             0
    Kemang        16,000         4.3         618       538          80            52
    Depok         28,000        17.4         813       402         411           247  short of drivers
    All zones                              1,836     1,313         523           299

    Zone      Waiting  On a ride  Riding in empty  Drivers
    Sudirman       60         86                0      146
    Kemang         24        175               60      259
    Depok           1        231              143      375
    Fleet          85        492              203      780

    Driver earnings:   Rp 27,829 an hour, after Rp 0 of fuel and Rp 2,420 of commission
    Unserved demand:   523 of 1,836 requests an hour
    Short of drivers:  Depok

    """
  with_tool(() => {
    expect corridor.run("--fleet 780 --fuel 0 --ceiling 28000 --commission 8")
      == CommandResult { stdout }
  })
}

test "today has the same commission, and held fares and fares paid include it" with scenarios {
  stdout = """
    Zone       Fare (Rp)  Wait (min)  Requests/h  Served/h  Unserved/h  Priced out/h
    Sudirman      12,000         3.0         370       348          22             0  held
    Kemang        14,000         3.7         670       603          67             0  held
    Depok         24,000         4.8         963       814         149            97  held
    All zones                              2,003     1,765         238            97

    Zone      Waiting  On a ride  Riding in empty  Drivers
    Sudirman      108         80                0      188
    Kemang         44        196               45      285
    Depok          26        467              314      807
    Fleet         178        743              359    1,280

    Driver earnings:   Rp 21,352 an hour, after Rp 0 of fuel and Rp 3,768 of commission
    Unserved demand:   238 of 2,003 requests an hour
    Short of drivers:  no zones

    Zone       Fare today  Change  Wait today  Served today  Change  Drivers today  Change
    Sudirman       12,000       0         3.0           349      -1            199     -11
    Kemang         14,000       0         3.4           615     -12            316     -31
    Depok          22,000  +2,000         7.2           790     +24            765     +42
    All zones                                         1,754     +11          1,280       0

    Earnings today:         Rp 20,042 an hour (change +1,310)
    Fares paid today:       Rp 30,178,000 an hour (change +1,976,000)
    Unserved today:         346 of 2,100 requests an hour (change -108)
    Over the target today:  Depok

    """
  with_tool(() => {
    held = "zone,fare\nSudirman,12000\nKemang,14000\nDepok,24000\n"
    expect corridor.run_holding(held, "--fleet 1280 --fuel 0 --commission 15 --compare")
      == CommandResult { stdout }
  })
}

test "a commission of 0 is the same as none" with scenarios {
  stdout = """
    Zone       Fare (Rp)  Wait (min)  Requests/h  Served/h  Unserved/h  Priced out/h
    Sudirman      10,000         3.0         405       381          24             0
    Kemang        14,000         3.8         670       599          71             0
    Depok         25,000         4.7         921       785         136           139
    All zones                              1,996     1,765         231           139

    Zone      Waiting  On a ride  Riding in empty  Drivers
    Sudirman      105         88                0      193
    Kemang         38        195               44      277
    Depok          29        450              301      780
    Fleet         172        733              345    1,250

    Driver earnings:   Rp 20,262 an hour, after Rp 5,177 of fuel
    Unserved demand:   231 of 1,996 requests an hour
    Short of drivers:  no zones

    """
  option = each("--commission 0", "")
  with_tool(() => { expect corridor.run(option) == CommandResult { stdout } })
}

test "no commission is shown if the whole fleet is offline" with scenarios {
  stdout = """
    Zone       Fare (Rp)  Wait (min)  Requests/h  Served/h  Unserved/h  Priced out/h
    Sudirman      35,000  no drivers         217         0         217           153  short of drivers
    Kemang        35,000  no drivers         387         0         387           283  short of drivers
    Depok         35,000  no drivers         636         0         636           424  short of drivers
    All zones                              1,240         0       1,240           860

    Zone      Waiting  On a ride  Riding in empty  Drivers
    Sudirman        0          0                0        0
    Kemang          0          0                0        0
    Depok           0          0                0        0
    Offline                                          1,250
    Fleet           0          0                0    1,250

    Driver earnings:   none, since the whole fleet is offline
    Unserved demand:   1,240 of 1,240 requests an hour
    Short of drivers:  Sudirman, Kemang, Depok

    """
  with_tool(() => {
    expect corridor.run("--fuel 0 --min-earnings 500000 --commission 20")
      == CommandResult { stdout }
  })
}

// A driver who keeps half of each fare chooses as one would who kept it all, but whose fuel and
// least earnings were twice as high.
test "a commission moves fares and drivers as dearer fuel and a higher minimum would"
    with scenarios {
  (percent, times) = each((50, 2), (75, 4), (90, 10))
  (fuel, least) = each((1_500, 1), (0, 9_000), (900, 2_100))
  with_tool(() => {
    charged = example.run("--fuel {fuel} --min-earnings {least} --commission {percent}")
    dearer = example.run("--fuel {times * fuel} --min-earnings {times * least}")
    expect charged.exit_code == 0 and dearer.exit_code == 0
    expect charged.stdout.cut_text("Driver earnings:").0
      == dearer.stdout.cut_text("Driver earnings:").0
  })
}

test "a commission has to be a whole number from 0 to 99" with scenarios {
  (percent, problem) = each(
    ("100", "--commission: must be from 0 to 99"),
    ("-1", "--commission: must be from 0 to 99"),
    ("12.5", "--commission has to be an integer"),
    ("20.0", "--commission has to be an integer"),
    ("20%", "--commission has to be an integer"),
    ("", "--commission has to be an integer"),
  )
  with_tool(() => {
    expect corridor.run("--commission \"{percent}\"") == refused("{problem} (see --help)")
  })
}

test "--help gives the commission and its default" with scenarios {
  with_tool(() => {
    line = run_command("--help").stdout.lines().first_where(line => line.contains("--commission"))
    expect line is some(found)
      and found.starts_with("  --commission PERCENT ")
      and found.ends_with("(0 by default)")
  })
}

test "fuel and the minimum earnings have to be whole rupiah" with scenarios {
  (fuel, min_earnings, option) = each(
    ("6.000", "1000", "--fuel"),
    ("6000", "20.000", "--min-earnings"),
    ("6000.5", "1000", "--fuel"),
    ("6000", "1000.5", "--min-earnings"),
  )
  with_tool(() => {
    expect kota.run("--fuel {fuel} --min-earnings {min_earnings}")
      == refused("{option} has to be an integer (see --help)")
  })
}

test "fuel may be free, and the minimum earnings as low as 1" with scenarios {
  stdout = """
    Zone       Fare (Rp)  Wait (min)  Requests/h  Served/h  Unserved/h  Priced out/h
    Kota          10,000         4.0         300       240          60             0
    All zones                                300       240          60             0

    Zone   Waiting  On a ride  Riding in empty  Drivers
    Kota        25         48                0       73
    Fleet       25         48                0       73

    Driver earnings:   Rp 32,877 an hour, after Rp 0 of fuel
    Unserved demand:   60 of 300 requests an hour
    Short of drivers:  no zones

    """
  min_earnings = each("20000", "1")
  with_tool(() => {
    expect kota.run("--target-wait 4 --patience 8 --fuel 0 --min-earnings {min_earnings}")
      == CommandResult { stdout }
  })
}

test "lines of only spaces or tabs don't change the report" with scenarios {
  spaced = Setup {
    ..kota,
    zones: "  \n{zones_header}   \nKota,10000,0.5\n \t\n",
    trips: "{kota.trips}\n  ",
  }

  options = "--target-wait 4 --patience 8 --fuel 0 --min-earnings 20000"
  with_tool(() => {
    plain = kota.run(options)
    expect plain.exit_code == 0
    expect spaced.run(options) == plain
  })
}

test "a short row after a line of spaces is refused, on its own line" with scenarios {
  zones = zones_header + "Kota,10000,0.5\n   \n  Depok\n"
  with_tool(() => {
    expect Setup { ..kota, zones }.run()
      == refused("zones: a row has a different number of cells than the header, on line 4")
  })
}

type Thousands = Int where 1_000 <= it <= 999_999_999

// The options come from --help, so this covers any that's added later with RP as its value.
test "rupiah with a thousands mark are refused, wherever they're given" (amount: Thousands)
    with scenarios {
  mark = each(".", ",", " ", "'", "_")
  marked = each(amount, amount / 1_000 * 1_000).with_commas().replace(",", mark)
  with_tool(() => {
    help = run_command("--help").stdout
    options = help.lines().filter(line => line.contains(" RP ")).map(line => line.trim().cut(' ').0)
    expect options.size >= 5
    for option in options {
      expect commute.run("{option} \"{marked}\"")
        == refused("{option} has to be an integer (see --help)")
    }

    for cell in [marked, "\"{marked}\""] {
      result = Setup { ..kota, zones: "{zones_header}Kota,{cell},0" }.run()
      expect result.exit_code == 2 and result.stdout == ""
      expect result.stderr.starts_with("fares: zones: ") and result.stderr.ends_with("on line 2\n")
    }
  })
}

test "a base fare of 22,000.00 is refused, and one of 1000 isn't" with scenarios {
  zones =
    "zone,base_fare,price_sensitivity,notes\nTangerang,1000,1.2,promotion\nBekasi,22,000.00,1.1\n"
  with_tool(() => {
    expect Setup { ..towns, zones }.run()
      == refused("zones: base_fare: must be 1000 or more, with no thousands mark, on line 3")
  })
}

// The options come from --help, so this covers any that's added later.
test "no option drops a file that it's given, and the others take their last value" with scenarios {
  options = "zones trips {commute.options} --pickup 2 --min-earnings 1000 --commission 10"
  joiner = each(" ", "=")
  with_tool(() => {
    write_file("empty", "")
    once = run_command(options)
    expect once.exit_code == 0

    help = run_command("--help").stdout.lines().filter(line => line.starts_with("  --"))
    expect help.size >= 12
    for line in help {
      (option, some(value)) = line.trim().cut_text("  ").0.cut(' ') else continue
      if value == "FILE" {
        expect run_command("{option}{joiner}empty {options} {option} empty")
          == refused("{option} can only be given once (see --help)")
      } else {
        expect run_command("{option}{joiner}7 {options}") == once
      }
    }
  })
}

test "the pickup adds to the wait, and keeps drivers busy" with scenarios {
  // 25 drivers make the search 2 minutes, and 4 rides a minute of 5 + 10 minutes take 60 more.
  stdout = """
    Zone       Fare (Rp)  Wait (min)  Requests/h  Served/h  Unserved/h  Priced out/h
    Kota          10,000         7.0         300       240          60             0
    All zones                                300       240          60             0

    Zone   Waiting  On a ride  Riding in empty  Drivers
    Kota        25         60                0       85
    Fleet       25         60                0       85

    Driver earnings:   Rp 24,000 an hour, after Rp 4,235 of fuel
    Unserved demand:   60 of 300 requests an hour
    Short of drivers:  no zones

    """
  with_tool(() => {
    expect kota.run("--fleet 85 --patience 8 --pickup 5") == CommandResult { stdout }
  })
}

test "an option that's left out has the default that README.md gives" with scenarios {
  (option, default, other) =
    each(("--pickup", "2", "2.1"), ("--patience", "15", "14"), ("--min-earnings", "1000", "1001"))
  fleet = if option == "--min-earnings" { "--fleet 5000" } else { "--fleet 73" }
  with_tool(() => {
    left_out = kota.run(fleet)
    expect left_out.exit_code == 0
    expect kota.run("{fleet} {option} {default}") == left_out
    expect kota.run("{fleet} {option} {other}").stdout != left_out.stdout
  })
}

test "a commission sends drivers offline who would take home less than the minimum" with scenarios {
  // 73 drivers share Rp 2,400,000 an hour, less Rp 600,000 of commission and Rp 288,000 of fuel.
  options = "--fleet 90 --patience 8 --min-earnings 20712"
  with_tool(() => {
    expect not kota.run(options).stdout.contains("Offline")
    printed = kota.run("{options} --commission 25").stdout
    expect printed.contains("\nOffline                                            17\n")
    expect printed.contains("Rp 20,712 an hour, after Rp 3,945 of fuel and Rp 8,219 of commission")
  })
}

test "even one offline driver has a row" with scenarios {
  // 73 drivers earn Rp 28,931.5 an hour, so any more than that go offline.
  with_tool(() => {
    result = kota.run("--fleet 74 --patience 8 --min-earnings 28932")
    expect result.stdout.split_text("\n\n").get(1) == """
      Zone     Waiting  On a ride  Riding in empty  Drivers
      Kota          25         48                0       73
      Offline                                             1
      Fleet         25         48                0       74
      """
  })
}

test "results that are too large to show print no numbers" with scenarios {
  with_tool(() => {
    expect Setup("Kota,10000,0", "Kota,Kota,1e17,10", commute.options).run("--fleet 1000000")
      == CommandResult {
        exit_code: 1,
        stderr: "fares: the results are too large to show. Is an input far too large or too small?\n",
      }
  })
}
