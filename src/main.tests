// These tests run the real main on a simulated machine.
import random
import server/scenarios { CommandResult, run_command, start_command, write_file }
import ./samples { Case, Riders, drawn_held_fares, plausible_case, twinned, wild_case }

pub const zones_header = "zone,base_fare,price_sensitivity\n"
const trips_header = "from,to,trips_per_hour,minutes\n"

// The text of a city's two files, and the options that it's usually run with.
pub data Setup { zones: Text, trips: Text, options: Text }

// Puts the rows below their headers. To save room, a semicolon ends a row too.
pub fn Setup.new(zone_rows: Str, trip_rows: Str, options: Str) -> Setup {
  Setup {
    zones: zones_header + zone_rows.replace("; ", "\n"),
    trips: trips_header + trip_rows.replace("; ", "\n"),
    options,
  }
}

// An option that's given here overrides the usual one, since the program takes the last value.
pub fn Setup.run(self, options: Str = "") -> CommandResult {
  write_file("zones", @zones)
  write_file("trips", @trips)
  run_command("zones trips {@options} {options}")
}

// `held` is the text of the file of held fares.
pub fn Setup.run_holding(self, held: Str, options: Str = "") -> CommandResult {
  write_file("held", held)
  @run("--hold held {options}")
}

// The rows of a city's zones file and of its trips file.
pub fn file_rows(city: City) -> (List<Text>, List<Text>) {
  var zone_rows = List<Text>(), trip_rows = List<Text>()
  for from, zone in city.zones {
    zone_rows.push("{zone.name},{zone.base_fare},{zone.price_sensitivity}")
    for to, route in city.routes[from] {
      trip_rows.push("{zone.name},{city.zones[to].name},{route.trips_per_hour},{route.minutes}")
    }
  }

  (zone_rows, trip_rows)
}

pub fn setup_of(city: City, options: Str) -> Setup {
  (zone_rows, trip_rows) = file_rows(city)
  Setup(zone_rows.join("\n"), trip_rows.join("\n"), options)
}

// Everyone rides from Depok to Kota, as in the case that equilibrium.tests works by hand.
pub const commute = Setup(
  "Depok,10000,0; Kota,10000,0\n",
  "Depok,Depok,0,10; Depok,Kota,300,20; Kota,Depok,0,15; Kota,Kota,0,10\n",
  "--fleet 173 --fuel 6000 --floor 5000 --ceiling 10000 --step 500 --target-wait 3.5 --patience 8",
)

// Five requests a minute for rides of 10 minutes, at a fare that can't move.
pub const kota = Setup(
  "Kota,10000,0",
  "Kota,Kota,300,10",
  "--fleet 73 --fuel 6000 --floor 10000 --ceiling 10000 --step 500 --target-wait 7",
)

// Two towns that nobody rides between.
pub const towns = Setup(
  "Bekasi,22000,1.1; Tangerang,22000,1.2",
  "Bekasi,Bekasi,55,9; Bekasi,Tangerang,0,87; Tangerang,Bekasi,0,88; Tangerang,Tangerang,145,8",
  "--fleet 115 --fuel 3000 --floor 10000 --ceiling 35000 --step 500 --target-wait 5",
)

// Three zones in a line, where most riders head for Sudirman.
pub const corridor = Setup(
  "Sudirman,12000,0.5; Kemang,14000,0.6; Depok,22000,1.1",
  """
    Sudirman,Sudirman,300,10; Sudirman,Kemang,60,17; Sudirman,Depok,10,36
    Kemang,Sudirman,420,20; Kemang,Kemang,210,11; Kemang,Depok,40,26
    Depok,Sudirman,480,45; Depok,Kemang,260,32; Depok,Depok,320,14
    """,
  "--fleet 1250 --fuel 6000 --floor 10000 --ceiling 35000 --step 1000 --target-wait 5",
)

const example_zones: Str = embed "../example/zones.csv"
const example_trips: Str = embed "../example/trips.csv"
pub const example_held: Str = embed "../example/held.csv"

// The city that README.md shows.
pub const example = Setup {
  zones: example_zones,
  trips: example_trips,
  options: "--fleet 4500 --fuel 6000 --floor 10000 --ceiling 35000 --step 500 --target-wait 5",
}

// The machine starts with the files of `commute`, named zones and trips.
pub fn with_tool(scene: fn()) {
  scenarios.run(
    main,
    autostart: false,
    files: [("zones", commute.zones), ("trips", commute.trips)],
    scene,
  )
}

pub fn refused(message: Str) -> CommandResult {
  CommandResult { exit_code: 2, stderr: "fares: {message}\n" }
}

test "the whole report" with scenarios {
  stdout = """
    Zone       Fare (Rp)  Wait (min)  Requests/h  Served/h  Unserved/h  Priced out/h
    Depok         10,000         4.0         300       240          60             0  short of drivers
    Kota           5,000   no riders           0         0           0             0
    All zones                                300       240          60             0

    Zone   Waiting  On a ride  Riding in empty  Drivers
    Depok       25         88               60      173
    Kota         0          0                0        0
    Fleet       25         88               60      173

    Driver earnings:   Rp 8,740 an hour, after Rp 5,133 of fuel
    Unserved demand:   60 of 300 requests an hour
    Short of drivers:  Depok

    """
  with_tool(() => { expect commute.run() == CommandResult { stdout } })
}

test "drivers who can't earn the minimum are shown as offline" with scenarios {
  stdout = """
    Zone       Fare (Rp)  Wait (min)  Requests/h  Served/h  Unserved/h  Priced out/h
    Depok         10,000  no drivers         300         0         300             0  short of drivers
    Kota           5,000   no riders           0         0           0             0
    All zones                                300         0         300             0

    Zone     Waiting  On a ride  Riding in empty  Drivers
    Depok          0          0                0        0
    Kota           0          0                0        0
    Offline                                           173
    Fleet          0          0                0      173

    Driver earnings:   none, since the whole fleet is offline
    Unserved demand:   300 of 300 requests an hour
    Short of drivers:  Depok

    """
  with_tool(() => {
    expect commute.run("--min-earnings 20000") == CommandResult { stdout }
  })
}

test "an error names the file that's missing or wrong" with scenarios {
  with_tool(() => {
    expect run_command("zones lost {commute.options}") == refused("lost: no such file or folder")
    write_file("empty", "zone,base_fare,price_sensitivity\n")
    expect run_command("empty trips {commute.options}") == refused("empty: there are no zones")
    write_file("stray", commute.trips + "Kota,Bogor,1,60\n")
    expect run_command("zones stray {commute.options}")
      == refused("stray: Bogor isn't in the zones file, on line 6")
  })
}

test "an impossible option is refused" with scenarios {
  (option, message) = each(
    ("--fleet 0", "--fleet"),
    ("--fuel -1", "--fuel"),
    ("--fuel inf", "--fuel"),
    ("--step 0", "--step"),
    ("--floor 0", "--floor"),
    ("--patience 0", "--patience"),
    ("--min-earnings 0", "--min-earnings"),
    ("--target-wait 4.25", "--target-wait"),
    ("--floor 10500", "--floor is above --ceiling"),
    ("--step 10001", "no multiple of --step is between --floor and --ceiling"),
    ("--pickup 3.5", "--target-wait has to be longer than --pickup"),
  )
  with_tool(() => {
    result = commute.run("{option}")
    expect result.exit_code == 2 and result.stdout == ""
    expect result.stderr.starts_with("fares: {message}")
  })
}

test "a target that's only just longer than the pickup is accepted" with scenarios {
  pickup = each("3.4", "3.499")
  with_tool(() => { expect commute.run("--pickup {pickup}").exit_code == 0 })
}

test "a market that can't be balanced prints no numbers" with scenarios {
  zones = zones_header + "Depok,10000,5000\nKota,10000,0\n"
  with_tool(() => {
    expect Setup { ..commute, zones }.run() == CommandResult {
      exit_code: 1,
      stderr: "fares: the market couldn't be balanced. Is an input far too large or too small?\n",
    }
  })
}

test "a reader that goes away ends the tool with 141" with scenarios {
  with_tool(() => {
    process = start_command("zones trips {commute.options}")
    process.close_output()
    expect process.wait_for_exit(1m) == 141
  })
}

fn sorted_rows(rows: Str) -> Text { rows.replace("; ", "\n").lines().sorted().join("\n") }

test "a city gets the same fares whether or not its files are sorted" with scenarios {
  zone_rows = """
    Tebet,21000,0.5; Serpong,17000,0.5; Kemang,21000,0.9
    Depok,15000,0.8; Cawang,17000,1.5; Bekasi,16000,0.8
    """
  trip_rows = """
    Tebet,Tebet,24,11; Tebet,Serpong,0,37; Tebet,Kemang,1,32
    Tebet,Depok,1,34; Tebet,Cawang,0,30; Tebet,Bekasi,2,23
    Serpong,Tebet,0,42; Serpong,Serpong,18,10; Serpong,Kemang,5,26
    Serpong,Depok,1,59; Serpong,Cawang,2,57; Serpong,Bekasi,4,49
    Kemang,Tebet,0,32; Kemang,Serpong,2,27; Kemang,Kemang,23,10
    Kemang,Depok,1,62; Kemang,Cawang,3,33; Kemang,Bekasi,4,45
    Depok,Tebet,10,36; Depok,Serpong,0,67; Depok,Kemang,1,61
    Depok,Depok,14,10; Depok,Cawang,1,49; Depok,Bekasi,6,27
    Cawang,Tebet,0,29; Cawang,Serpong,2,49; Cawang,Kemang,6,36
    Cawang,Depok,4,44; Cawang,Cawang,65,7; Cawang,Bekasi,9,45
    Bekasi,Tebet,12,23; Bekasi,Serpong,1,42; Bekasi,Kemang,1,43
    Bekasi,Depok,2,21; Bekasi,Cawang,1,37; Bekasi,Bekasi,24,10
    """
  options = "--fleet 199 --fuel 0 --floor 10000 --ceiling 20000 --step 1000 --target-wait 6.5"
    + " --pickup 2 --patience 30 --min-earnings 25000"
  stdout = """
    Zone       Fare (Rp)  Wait (min)  Requests/h  Served/h  Unserved/h  Priced out/h
    Tebet         11,000         6.5          39        34           5             0
    Serpong       20,000         6.4          28        24           4             2
    Kemang        11,000         5.7          59        53           6             0
    Depok         19,000         6.1          26        23           3             6
    Cawang        11,000         5.4         165       149          16             0
    Bekasi        10,000         5.4          60        54           6             0
    All zones                                377       337          40             8

    Zone     Waiting  On a ride  Riding in empty  Drivers
    Tebet          6          9                0       15
    Serpong        5         10                1       16
    Kemang         7         19                0       26
    Depok          6         10                0       16
    Cawang         4         44               15       63
    Bekasi         9         17                0       26
    Offline                                            37
    Fleet         37        109               16      199

    Driver earnings:   Rp 25,000 an hour, after Rp 0 of fuel
    Unserved demand:   40 of 377 requests an hour
    Short of drivers:  no zones

    """
  sorted_stdout = """
    Zone       Fare (Rp)  Wait (min)  Requests/h  Served/h  Unserved/h  Priced out/h
    Bekasi        10,000         5.4          60        54           6             0
    Cawang        11,000         5.4         165       149          16             0
    Depok         19,000         6.1          26        23           3             6
    Kemang        11,000         5.7          59        53           6             0
    Serpong       20,000         6.4          28        24           4             2
    Tebet         11,000         6.5          39        34           5             0
    All zones                                377       337          40             8

    Zone     Waiting  On a ride  Riding in empty  Drivers
    Bekasi         9         17                0       26
    Cawang         4         44               15       63
    Depok          6         10                0       16
    Kemang         7         19                0       26
    Serpong        5         10                1       16
    Tebet          6          9                0       15
    Offline                                            37
    Fleet         37        109               16      199

    Driver earnings:   Rp 25,000 an hour, after Rp 0 of fuel
    Unserved demand:   40 of 377 requests an hour
    Short of drivers:  no zones

    """
  with_tool(() => {
    expect Setup(zone_rows, trip_rows, options).run() == CommandResult { stdout }
    expect Setup(sorted_rows(zone_rows), sorted_rows(trip_rows), options).run()
      == CommandResult { stdout: sorted_stdout }
  })
}

test "capitals make no difference to the order of names" with scenarios {
  zone_rows = "Depok,14000,1.3; Bogor,20000,0.4; cawang,15000,0.8; ancol,16000,1.2"
  trip_rows = """
    Depok,Depok,97,8; Depok,Bogor,10,46; Depok,cawang,22,13; Depok,ancol,71,28
    Bogor,Depok,138,43; Bogor,Bogor,0,7; Bogor,cawang,94,48; Bogor,ancol,1244,28
    cawang,Depok,4,16; cawang,Bogor,1,52; cawang,cawang,14,9; cawang,ancol,13,29
    ancol,Depok,17,33; ancol,Bogor,31,26; ancol,cawang,14,34; ancol,ancol,688,8
    """
  options = "--fleet 854 --fuel 6000 --floor 10000 --ceiling 30000 --step 500 --target-wait 5"
    + " --pickup 2 --patience 15 --min-earnings 1000"
  stdout = """
    Zone       Fare (Rp)  Wait (min)  Requests/h  Served/h  Unserved/h  Priced out/h
    Depok         14,000         3.2         200       186          14             0
    Bogor         30,000        61.6       1,255       252       1,003           221  short of drivers
    cawang        10,000         4.8          44        37           7             0
    ancol         10,000         2.6       1,318     1,274          44             0
    All zones                              2,817     1,749       1,068           221

    Zone    Waiting  On a ride  Riding in empty  Drivers
    Depok        49         61               10      120
    Bogor         0        138               82      220
    cawang       11         13                0       24
    ancol       240        250                0      490
    Fleet       300        462               92      854

    Driver earnings:   Rp 23,378 an hour, after Rp 3,896 of fuel
    Unserved demand:   1,068 of 2,817 requests an hour
    Short of drivers:  Bogor

    """
  with_tool(() => {
    expect Setup(zone_rows, trip_rows, options).run() == CommandResult { stdout }
  })
}

test "four zones out of order get the answer for the order of their names" with scenarios {
  zone_rows = "Tebet,17000,0.7; Pluit,15000,0.2; Kota Tua,22000,0.6; Grogol,22000,1.2"
  trip_rows = """
    Tebet,Tebet,0,8; Tebet,Pluit,126,41; Tebet,Kota Tua,476,26; Tebet,Grogol,194,35
    Pluit,Tebet,7,43; Pluit,Pluit,9,6; Pluit,Kota Tua,0,43; Pluit,Grogol,2,19
    Kota Tua,Tebet,0,29; Kota Tua,Pluit,68,46; Kota Tua,Kota Tua,2006,7; Kota Tua,Grogol,89,44
    Grogol,Tebet,274,39; Grogol,Pluit,59,20; Grogol,Kota Tua,47,44; Grogol,Grogol,377,6
    """
  options = "--fleet 2391 --fuel 6000 --floor 10000 --ceiling 25000 --step 500 --target-wait 5"
    + " --pickup 2 --patience 15 --min-earnings 1000"
  stdout = """
    Zone       Fare (Rp)  Wait (min)  Requests/h  Served/h  Unserved/h  Priced out/h
    Tebet         24,500         4.1         616       544          72           180
    Pluit         14,000         5.0          18        15           3             0
    Kota Tua      10,000         2.3       3,471     3,416          55             0
    Grogol        14,000         5.0       1,302     1,086         216             0
    All zones                              5,407     5,061         346           180

    Zone      Waiting  On a ride  Riding in empty  Drivers
    Tebet          16        295               70      381
    Pluit           4          6                0       10
    Kota Tua      818        669                0    1,487
    Grogol          4        423               86      513
    Fleet         842      1,393              156    2,391

    Driver earnings:   Rp 22,416 an hour, after Rp 3,887 of fuel
    Unserved demand:   346 of 5,407 requests an hour
    Short of drivers:  no zones

    """
  with_tool(() => {
    expect Setup(zone_rows, trip_rows, options).run() == CommandResult { stdout }
  })
}

test "a zone that the lowest fare would serve isn't called short" with scenarios {
  zone_rows = "Gambir,18000,1.3; Menteng,19000,2.0; Pulogadung,15000,0.8; Serpong,17000,1.2"
  trip_rows = """
    Gambir,Gambir,1320,11; Gambir,Menteng,342,12
    Gambir,Pulogadung,48,29; Gambir,Serpong,23,36
    Menteng,Gambir,0,9; Menteng,Menteng,24,11
    Menteng,Pulogadung,1,31; Menteng,Serpong,1,35
    Pulogadung,Gambir,741,30; Pulogadung,Menteng,677,27
    Pulogadung,Pulogadung,0,11; Pulogadung,Serpong,66,42
    Serpong,Gambir,1000,34; Serpong,Menteng,995,29
    Serpong,Pulogadung,0,47; Serpong,Serpong,0,11
    """
  options = "--fleet 5800 --fuel 6000 --floor 10000 --ceiling 60000 --step 500 --target-wait 4"
    + " --pickup 2 --patience 30 --min-earnings 15000"
  stdout = """
    Zone        Fare (Rp)  Wait (min)  Requests/h  Served/h  Unserved/h  Priced out/h
    Gambir         10,000         2.4       3,721     3,684          37             0
    Menteng        10,000         3.9          94        88           6             0
    Pulogadung     21,500         3.7       1,113     1,055          58           371
    Serpong        24,000         4.0       1,319     1,237          82           676
    All zones                               6,247     6,064         183         1,047

    Zone        Waiting  On a ride  Riding in empty  Drivers
    Gambir        1,323        861                0    2,184
    Menteng          34         21                0       55
    Pulogadung       45        548              481    1,074
    Serpong          31        691              664    1,386
    Offline                                            1,101
    Fleet         1,433      2,121            1,145    5,800

    Driver earnings:   Rp 15,000 an hour, after Rp 4,171 of fuel
    Unserved demand:   183 of 6,247 requests an hour
    Short of drivers:  no zones

    """
  with_tool(() => {
    expect Setup(zone_rows, trip_rows, options).run() == CommandResult { stdout }
  })
}

test "a zone that many fares would serve gets the lowest of them" with scenarios {
  zone_rows = "Ancol,9000,2.3; Bogor,12000,2.5"
  trip_rows = """
    Ancol,Ancol,12.7,13; Ancol,Bogor,5.7,50
    Bogor,Ancol,159.9,50; Bogor,Bogor,0,13
    """
  options = "--fleet 161 --fuel 3000 --floor 8000 --ceiling 40000 --step 500 --target-wait 9.6"
    + " --pickup 2 --patience 30 --min-earnings 15000"
  stdout = """
    Zone       Fare (Rp)  Wait (min)  Requests/h  Served/h  Unserved/h  Priced out/h
    Ancol          8,000         7.2          24        21           3             0
    Bogor         36,000         9.6          10         8           2           150
    All zones                                 34        29           5           150

    Zone     Waiting  On a ride  Riding in empty  Drivers
    Ancol          7          9                0       16
    Bogor          3          7                1       11
    Offline                                           134
    Fleet         10         16                1      161

    Driver earnings:   Rp 15,000 an hour, after Rp 1,958 of fuel
    Unserved demand:   5 of 34 requests an hour
    Short of drivers:  no zones

    """
  with_tool(() => {
    expect Setup(zone_rows, trip_rows, options).run() == CommandResult { stdout }
  })
}

test "one short zone gets a lower fare, and one that no fare serves stays at the ceiling"
    with scenarios {
  zone_rows = """
    Cawang,20000,1.9; Depok,21000,1.6; Kemang,18000,1.7; Pluit,20000,1.4; Tangerang,10000,1.8
    """
  trip_rows = """
    Cawang,Cawang,25,10; Cawang,Depok,1,28; Cawang,Kemang,1,28
    Cawang,Pluit,0,22; Cawang,Tangerang,2,22
    Depok,Cawang,311,33; Depok,Depok,0,12; Depok,Kemang,82,28
    Depok,Pluit,171,20; Depok,Tangerang,94,36
    Kemang,Cawang,13,26; Kemang,Depok,2,30; Kemang,Kemang,16,10
    Kemang,Pluit,7,15; Kemang,Tangerang,0,48
    Pluit,Cawang,162,23; Pluit,Depok,32,22; Pluit,Kemang,42,18
    Pluit,Pluit,257,11; Pluit,Tangerang,34,35
    Tangerang,Cawang,0,23; Tangerang,Depok,52,35; Tangerang,Kemang,40,45
    Tangerang,Pluit,0,39; Tangerang,Tangerang,0,12
    """
  options = "--fleet 1188 --fuel 9000 --floor 9250 --ceiling 60000 --step 1000 --target-wait 5"
    + " --pickup 2 --patience 5 --min-earnings 20000"
  stdout = """
    Zone       Fare (Rp)  Wait (min)  Requests/h  Served/h  Unserved/h  Priced out/h
    Cawang        10,000         4.9         108        69          39             0
    Depok         28,000         4.3         415       286         129           243
    Kemang        19,000         5.0          35        22          13             3
    Pluit         15,000         4.1         788       558         230             0
    Tangerang     60,000         7.7           4         2           2            88  short of drivers
    All zones                              1,350       937         413           334

    Zone       Waiting  On a ride  Riding in empty  Drivers
    Cawang          12         17                0       29
    Depok           28        150              125      303
    Kemang          11          7                0       18
    Pluit           28        181               68      277
    Tangerang        5          1                0        6
    Offline                                             555
    Fleet           84        356              193    1,188

    Driver earnings:   Rp 20,000 an hour, after Rp 7,796 of fuel
    Unserved demand:   413 of 1,350 requests an hour
    Short of drivers:  Tangerang

    """
  with_tool(() => {
    expect Setup(zone_rows, trip_rows, options).run() == CommandResult { stdout }
  })
}

test "two short zones both get lower fares" with scenarios {
  zone_rows = "Bekasi,20000,1.4; Cawang,19000,1.1; Grogol,13000,1.8; Tebet,13000,1.9"
  trip_rows = """
    Bekasi,Bekasi,0,10; Bekasi,Cawang,0,27; Bekasi,Grogol,569,25; Bekasi,Tebet,277,33
    Cawang,Bekasi,32,30; Cawang,Cawang,49,9; Cawang,Grogol,7,42; Cawang,Tebet,8,27
    Grogol,Bekasi,22,26; Grogol,Cawang,0,40; Grogol,Grogol,0,11; Grogol,Tebet,3,41
    Tebet,Bekasi,5,33; Tebet,Cawang,1,24; Tebet,Grogol,1,49; Tebet,Tebet,8,8
    """
  options = "--fleet 707 --fuel 6000 --floor 10000 --ceiling 35000 --step 1000 --target-wait 6.5"
    + " --pickup 2 --patience 15 --min-earnings 25000"
  stdout = """
    Zone       Fare (Rp)  Wait (min)  Requests/h  Served/h  Unserved/h  Priced out/h
    Bekasi        31,000         4.5         458       394          64           388
    Cawang        13,000         5.3         146       119          27             0
    Grogol        10,000         6.0          40        32           8             0
    Tebet         10,000         6.0          25        20           5             0
    All zones                                669       565         104           388

    Zone     Waiting  On a ride  Riding in empty  Drivers
    Bekasi        17        194              148      359
    Cawang         7         44               23       74
    Grogol         7         16                0       23
    Tebet          4          8                0       12
    Offline                                           239
    Fleet         35        262              171      707

    Driver earnings:   Rp 25,000 an hour, after Rp 5,536 of fuel
    Unserved demand:   104 of 669 requests an hour
    Short of drivers:  no zones

    """
  with_tool(() => {
    expect Setup(zone_rows, trip_rows, options).run() == CommandResult { stdout }
  })
}

test "a zone stays short if its lower fare would make another zone miss" with scenarios {
  zone_rows = "Cikini,19000,1.9; Kemang,21000,2.1; Senen,11000,1.8"
  trip_rows = """
    Cikini,Cikini,23,6; Cikini,Kemang,2,18; Cikini,Senen,1,28
    Kemang,Cikini,11,19; Kemang,Kemang,21,11; Kemang,Senen,2,26
    Senen,Cikini,50,26; Senen,Kemang,0,28; Senen,Senen,89,8
    """
  options = "--fleet 100 --fuel 0 --floor 10000 --ceiling 45000 --step 500 --target-wait 4.2"
    + " --pickup 3 --patience 5 --min-earnings 1000"
  stdout = """
    Zone       Fare (Rp)  Wait (min)  Requests/h  Served/h  Unserved/h  Priced out/h
    Cikini        45,000         4.7           5         4           1            21  short of drivers
    Kemang        45,000         6.0           7         4           3            27  short of drivers
    Senen         16,000         4.2          71        57          14            68
    All zones                                 83        65          18           116

    Zone    Waiting  On a ride  Riding in empty  Drivers
    Cikini       13          1                0       14
    Kemang       13          1                1       15
    Senen        45         17                9       71
    Fleet        71         19               10      100

    Driver earnings:   Rp 12,787 an hour, after Rp 0 of fuel
    Unserved demand:   18 of 83 requests an hour
    Short of drivers:  Cikini, Kemang

    """
  with_tool(() => {
    expect Setup(zone_rows, trip_rows, options).run() == CommandResult { stdout }
  })
}

test "fares that can't come down one at a time are brought down together" with scenarios {
  // Trimmed by itself, Bekasi's fare stops at Rp 16,970. This ordinary city also takes over 1,000
  // tries, so it gets no report if the search gives up too soon.
  zone_rows = "Ancol,23000,1.0; Bekasi,23000,0.8; Cawang,16000,0.3; Depok,14000,0.4"
  trip_rows = """
    Ancol,Ancol,24,11; Ancol,Bekasi,1,28; Ancol,Cawang,1,33; Ancol,Depok,2,22
    Bekasi,Ancol,105,29; Bekasi,Bekasi,0,9; Bekasi,Cawang,14,34; Bekasi,Depok,28,38
    Cawang,Ancol,457,34; Cawang,Bekasi,100,39; Cawang,Cawang,0,7; Cawang,Depok,133,41
    Depok,Ancol,625,21; Depok,Bekasi,72,42; Depok,Cawang,36,47; Depok,Depok,1265,7
    """
  options = "--fleet 2022 --fuel 4000 --floor 9250 --ceiling 45000 --step 10 --target-wait 8"
    + " --pickup 2 --patience 15 --min-earnings 15000"
  stdout = """
    Zone       Fare (Rp)  Wait (min)  Requests/h  Served/h  Unserved/h  Priced out/h
    Ancol          9,250         4.4          70        60          10             0
    Bekasi        15,080         7.4         206       152          54             0
    Cawang        20,250         8.0         643       460         183            47
    Depok          9,250         2.4       2,358     2,301          57             0
    All zones                              3,277     2,973         304            47

    Zone     Waiting  On a ride  Riding in empty  Drivers
    Ancol         22         15                0       37
    Bekasi         3         84                0       87
    Cawang         1        292              221      514
    Depok        346        589              265    1,200
    Offline                                           184
    Fleet        372        980              486    2,022

    Driver earnings:   Rp 15,000 an hour, after Rp 3,189 of fuel
    Unserved demand:   304 of 3,277 requests an hour
    Short of drivers:  no zones

    """
  with_tool(() => {
    expect Setup(zone_rows, trip_rows, options).run() == CommandResult { stdout }
  })
}

test "fares aren't brought down together if that would make a zone short" with scenarios {
  // At Rp 16,000 in Depok, Bogor would wait 13.7 minutes.
  zone_rows = "Bogor,20000,1.6; Depok,12000,1.0"
  trip_rows = """
    Bogor,Bogor,0,8; Bogor,Depok,706,46
    Depok,Bogor,319,41; Depok,Depok,271,8
    """
  options = "--fleet 817 --fuel 6000 --floor 8000 --ceiling 35000 --step 100 --target-wait 10"
    + " --pickup 2 --patience 15 --min-earnings 25000 --commission 20"
  stdout = """
    Zone       Fare (Rp)  Wait (min)  Requests/h  Served/h  Unserved/h  Priced out/h
    Bogor         35,000         9.8         288       190          98           418
    Depok         16,400         5.5         432       352          80           158
    All zones                                720       542         178           576

    Zone     Waiting  On a ride  Riding in empty  Drivers
    Bogor          1        152                0      153
    Depok          5        164                0      169
    Offline                                           495
    Fleet          6        316                0      817

    Driver earnings:   Rp 25,000 an hour, after Rp 5,878 of fuel and Rp 7,720 of commission
    Unserved demand:   178 of 720 requests an hour
    Short of drivers:  no zones

    """
  with_tool(() => {
    expect Setup(zone_rows, trip_rows, options).run() == CommandResult { stdout }
  })
}

test "fares that could all be far lower come down together" with scenarios {
  // With Rp 23,000, 35,500, 38,500 and 16,000, no fare can come down by itself.
  zone_rows = "Bintaro,22000,1; Cawang,12000,0.5; Depok,29000,1; Menteng,29000,1.5"
  trip_rows = """
    Bintaro,Bintaro,27,9; Bintaro,Cawang,19,48; Bintaro,Depok,1,45; Bintaro,Menteng,218,24
    Cawang,Bintaro,249,47; Cawang,Cawang,51,12; Cawang,Depok,56,64; Cawang,Menteng,223,32
    Depok,Bintaro,91,36; Depok,Cawang,83,59; Depok,Depok,45,7; Depok,Menteng,14,49
    Menteng,Bintaro,8,23; Menteng,Cawang,50,34; Menteng,Depok,17,53; Menteng,Menteng,84,6
    """
  options = "--fleet 740 --fuel 15000 --floor 8000 --ceiling 60000 --step 500 --target-wait 15"
    + " --pickup 2 --patience 15 --min-earnings 10000 --commission 25"
  stdout = """
    Zone       Fare (Rp)  Wait (min)  Requests/h  Served/h  Unserved/h  Priced out/h
    Bintaro       14,500        12.9         402       233         169             0
    Cawang        28,500         6.1         376       296          80           203
    Depok         31,000        13.3         218       125          93            15
    Menteng        9,000         7.8         920       665         255             0
    All zones                              1,916     1,319         597           218

    Zone     Waiting  On a ride  Riding in empty  Drivers
    Bintaro        1        102                0      103
    Cawang         9        206                0      215
    Depok          0         86                0       86
    Menteng        1        252                0      253
    Offline                                            83
    Fleet         11        646                0      740

    Driver earnings:   Rp 10,000 an hour, after Rp 14,746 of fuel and Rp 8,249 of commission
    Unserved demand:   597 of 1,916 requests an hour
    Short of drivers:  no zones

    """
  with_tool(() => {
    expect Setup(zone_rows, trip_rows, options).run() == CommandResult { stdout }
  })
}

test "fares come down together around a short zone, which stays at the ceiling" with scenarios {
  zone_rows = "Ancol,16000,1.3; Glodok,18000,1.7; Pluit,21000,1.3"
  trip_rows = """
    Ancol,Ancol,35,11; Ancol,Glodok,7,13; Ancol,Pluit,0,43
    Glodok,Ancol,13,13; Glodok,Glodok,27,11; Glodok,Pluit,0,50
    Pluit,Ancol,14,42; Pluit,Glodok,8,45; Pluit,Pluit,19,6
    """
  options = "--fleet 99 --fuel 15000 --floor 8000 --ceiling 100000 --step 1000 --target-wait 4"
    + " --pickup 2 --patience 15 --min-earnings 10000"
  stdout = """
    Zone       Fare (Rp)  Wait (min)  Requests/h  Served/h  Unserved/h  Priced out/h
    Ancol        100,000         4.1           4         3           1            38  short of drivers
    Glodok        23,000         4.0          26        23           3            14
    Pluit         25,000         4.0          33        29           4             8
    All zones                                 63        55           8            60

    Zone    Waiting  On a ride  Riding in empty  Drivers
    Ancol        28          1                0       29
    Glodok       31          5                0       36
    Pluit         9         14               11       34
    Fleet        68         20               11       99

    Driver earnings:   Rp 11,464 an hour, after Rp 4,678 of fuel
    Unserved demand:   8 of 63 requests an hour
    Short of drivers:  Ancol

    """
  with_tool(() => {
    expect Setup(zone_rows, trip_rows, options).run() == CommandResult { stdout }
  })
}

test "no zone is short where today's fares serve them all" with scenarios {
  // From the floor, Bekasi's fare climbs to Rp 100,000, and no lower one works by itself.
  zones = zones_header + "Bekasi,8000,1.6\nTangerang,8000,1.6"
  options = "--fleet 115 --fuel 3000 --floor 5000 --ceiling 100000 --step 500 --target-wait 4"
    + " --pickup 2 --patience 15 --min-earnings 1000 --commission 10 --compare"
  stdout = """
    Zone       Fare (Rp)  Wait (min)  Requests/h  Served/h  Unserved/h  Priced out/h
    Bekasi         7,000         4.0          68        60           8             0
    Tangerang      8,000         3.1         145       136           9             0
    All zones                                213       196          17             0

    Zone       Waiting  On a ride  Riding in empty  Drivers
    Bekasi          21         11                0       32
    Tangerang       60         23                0       83
    Fleet           81         34                0      115

    Driver earnings:   Rp 10,915 an hour, after Rp 878 of fuel and Rp 1,310 of commission
    Unserved demand:   17 of 213 requests an hour
    Short of drivers:  no zones

    Zone       Fare today  Change  Wait today  Served today  Change  Drivers today  Change
    Bekasi          8,000  -1,000         4.0            49     +11             30      +2
    Tangerang       8,000       0         3.1           136       0             85      -2
    All zones                                           185     +11            115       0

    Earnings today:         Rp 10,727 an hour (change +188)
    Fares paid today:       Rp 1,480,000 an hour (change +28,000)
    Unserved today:         15 of 200 requests an hour (change +2)
    Over the target today:  no zones

    """
  with_tool(() => {
    expect Setup { ..towns, zones, options }.run() == CommandResult { stdout }
  })
}

test "today's fares are tried on the step and under the ceiling, without --compare" with scenarios {
  zone_rows = "Cawang,17300,2.0; Kemang,27000,0.7; Pluit,18200,1.6"
  trip_rows = """
    Cawang,Cawang,1643,6; Cawang,Kemang,0,30; Cawang,Pluit,30,33
    Kemang,Cawang,289,32; Kemang,Kemang,489,7; Kemang,Pluit,34,40
    Pluit,Cawang,12,36; Pluit,Kemang,2,43; Pluit,Pluit,16,9
    """
  options = "--fleet 1305 --fuel 6000 --floor 10000 --ceiling 25000 --step 1000 --target-wait 15"
    + " --pickup 2 --patience 15 --min-earnings 20000 --commission 10"
  stdout = """
    Zone       Fare (Rp)  Wait (min)  Requests/h  Served/h  Unserved/h  Priced out/h
    Cawang        11,000         2.3       4,138     4,059          79             0
    Kemang        25,000        10.5         857       547         310             0
    Pluit         14,000        11.0          46        29          17             0
    All zones                              5,041     4,635         406             0

    Zone    Waiting  On a ride  Riding in empty  Drivers
    Cawang      416        574                0      990
    Kemang        1        176              125      302
    Pluit         1         12                0       13
    Fleet       418        762              125    1,305

    Driver earnings:   Rp 36,424 an hour, after Rp 4,078 of fuel and Rp 4,500 of commission
    Unserved demand:   406 of 5,041 requests an hour
    Short of drivers:  no zones

    """
  with_tool(() => {
    expect Setup(zone_rows, trip_rows, options).run() == CommandResult { stdout }
  })
}

test "a zone is held at its fare, and one whose fare is blank is free" with scenarios {
  stdout = """
    Zone       Fare (Rp)  Wait (min)  Requests/h  Served/h  Unserved/h  Priced out/h
    Sudirman      10,000         3.1         405       379          26             0
    Kemang        20,000         3.0         541       510          31           129  held
    Depok         27,000         4.5         846       727         119           214
    All zones                              1,792     1,616         176           343

    Zone      Waiting  On a ride  Riding in empty  Drivers
    Sudirman       90         87                0      177
    Kemang        147        166               31      344
    Depok          32        417              280      729
    Fleet         269        670              311    1,250

    Driver earnings:   Rp 22,171 an hour, after Rp 4,713 of fuel
    Unserved demand:   176 of 1,792 requests an hour
    Short of drivers:  no zones

    """
  with_tool(() => {
    expect corridor.run_holding(
      "Fare,note,Zone\n,let it float,Depok\n  \n20000,promised until June, KEMANG \n"
    ) == CommandResult { stdout }
  })
}

test "a held zone that misses the target is over it, and isn't short" with scenarios {
  stdout = """
    Zone       Fare (Rp)  Wait (min)  Requests/h  Served/h  Unserved/h  Priced out/h
    Sudirman      10,000         2.9         405       383          22             0
    Kemang        12,000         4.5         735       630         105             0
    Depok         22,000         7.4       1,060       783         277             0  held, over the target
    All zones                              2,200     1,796         404             0

    Zone      Waiting  On a ride  Riding in empty  Drivers
    Sudirman      131         88                0      219
    Kemang         19        205               51      275
    Depok           7        450              299      756
    Fleet         157        743              350    1,250

    Driver earnings:   Rp 17,650 an hour, after Rp 5,247 of fuel
    Unserved demand:   404 of 2,200 requests an hour
    Short of drivers:  no zones
    Over the target:   Depok

    """
  with_tool(() => {
    expect corridor.run_holding("zone,fare\nDepok,22000\n") == CommandResult { stdout }
  })
}

test "a zone that's held at the highest fare is short, though a lower one would serve it"
    with scenarios {
  zone_rows = "Ancol,9000,2.3; Bogor,12000,2.5"
  trip_rows = "Ancol,Ancol,12.7,13; Ancol,Bogor,5.7,50; Bogor,Ancol,159.9,50; Bogor,Bogor,0,13"
  options = "--fleet 161 --fuel 3000 --floor 8000 --ceiling 40300 --step 500 --target-wait 9.6"
    + " --patience 30 --min-earnings 15000"
  stdout = """
    Zone       Fare (Rp)  Wait (min)  Requests/h  Served/h  Unserved/h  Priced out/h
    Ancol         40,000        14.9           1         0           1            17  held, short of drivers
    Bogor         36,000         9.6          10         8           2           150
    All zones                                 11         8           3           167

    Zone     Waiting  On a ride  Riding in empty  Drivers
    Ancol          1          0                0        1
    Bogor          3          7                7       17
    Offline                                           143
    Fleet          4          7                7      161

    Driver earnings:   Rp 15,000 an hour, after Rp 2,337 of fuel
    Unserved demand:   3 of 11 requests an hour
    Short of drivers:  Ancol

    """
  with_tool(() => {
    expect Setup(zone_rows, trip_rows, options).run_holding("zone,fare\nAncol,40000\n")
      == CommandResult { stdout }
  })
}

test "an error in the held fares names their file" with scenarios {
  with_tool(() => {
    expect corridor.run_holding("zone,fare\nSudirman,12000\nDepok,24500\n")
      == refused("held: fare: 24500 isn't a multiple of --step, on line 3")
    expect corridor.run_holding("zone,fare\nKemang,15000\n\nSudirman,9000\n")
      == refused("held: fare: 9000 is under --floor, on line 4")
    expect corridor.run("--hold lost") == refused("lost: no such file or folder")
  })
}

test "holding no zones changes nothing" with scenarios {
  held = each("", "zone,fare\n", "zone,fare\nDepok,\n")
  with_tool(() => {
    free = corridor.run()
    expect free.exit_code == 0 and corridor.run_holding(held) == free
  })
}

test "the example city's own fares are compared with today's" with scenarios {
  stdout = """
    Zone       Fare (Rp)  Wait (min)  Requests/h  Served/h  Unserved/h  Priced out/h
    Sudirman      12,000         2.7         670       642          28             0  held
    Kuningan      12,000         2.8         750       716          34             0  held
    Kota Tua      17,000         4.4         771       665         106           129  held
    Kemang        16,000         3.2       1,241     1,155          86           104  held
    Cawang        16,500         3.4       1,298     1,188         110           207  held
    Depok         30,000         3.9       1,276     1,137         139           519  held
    Bekasi        30,000        16.2       1,386       714         672           564  held, over the target
    Tangerang     35,000        93.8         450        63         387           300  held, short of drivers
    All zones                              7,842     6,280       1,562         1,823

    Zone       Waiting  On a ride  Riding in empty  Drivers
    Sudirman       229        161                0      390
    Kuningan       192        190                0      382
    Kota Tua        18        271               59      348
    Kemang          96        414              135      645
    Cawang          63        444              144      651
    Depok           58        744              489    1,291
    Bekasi           1        477              264      742
    Tangerang        0         51                0       51
    Fleet          657      2,752            1,091    4,500

    Driver earnings:   Rp 22,303 an hour, after Rp 5,123 of fuel
    Unserved demand:   1,562 of 7,842 requests an hour
    Short of drivers:  Tangerang
    Over the target:   Bekasi

    Zone       Fare today   Change  Wait today  Served today  Change  Drivers today  Change
    Sudirman       12,000        0         2.6           647      -5            530    -140
    Kuningan       12,000        0         2.6           725      -9            566    -184
    Kota Tua       14,000   +3,000         3.2           837    -172            528    -180
    Kemang         14,000   +2,000         2.7         1,286    -131            902    -257
    Cawang         14,000   +2,500         2.7         1,440    -252          1,021    -370
    Depok          22,000   +8,000        22.2           767    +370            813    +478
    Bekasi         22,000   +8,000       198.6           138    +576             92    +650
    Tangerang      22,000  +13,000       174.0            60      +3             48      +3
    All zones                                          5,900    +380          4,500       0

    Earnings today:         Rp 15,252 an hour (change +7,051)
    Fares paid today:       Rp 87,576,000 an hour (change +35,842,000)
    Unserved today:         3,765 of 9,665 requests an hour (change -2,203)
    Over the target today:  Depok, Bekasi, Tangerang

    """
  with_tool(() => {
    expect example.run_holding(example_held, "--compare") == CommandResult { stdout }
  })
}

test "today's fares may be off the step, under the floor or over the ceiling" with scenarios {
  zone_rows = "Tebet,9250,0.7; Monas,12000,0.5; Bekasi,31300,1.0"
  trip_rows = """
    Tebet,Tebet,240,10; Tebet,Monas,90,18; Tebet,Bekasi,20,34
    Monas,Tebet,0,16; Monas,Monas,0,9; Monas,Bekasi,0,40
    Bekasi,Tebet,310,38; Bekasi,Monas,150,44; Bekasi,Bekasi,120,13
    """
  options = "--fleet 900 --fuel 6000 --floor 10000 --ceiling 30000 --step 1000 --target-wait 5"
    + " --min-earnings 24000 --compare"
  stdout = """
    Zone       Fare (Rp)  Wait (min)  Requests/h  Served/h  Unserved/h  Priced out/h
    Tebet         10,000         4.9         331       278          53            19
    Monas         10,000   no riders           0         0           0             0
    Bekasi        30,000        42.6         605       163         442             0  short of drivers
    All zones                                936       441         495            19

    Zone     Waiting  On a ride  Riding in empty  Drivers
    Tebet         12         71                0       83
    Monas          0          0                0        0
    Bekasi         0         99               76      175
    Offline                                           642
    Fleet         12        170               76      900

    Driver earnings:   Rp 24,000 an hour, after Rp 5,719 of fuel
    Unserved demand:   495 of 936 requests an hour
    Short of drivers:  Bekasi

    Zone       Fare today  Change  Wait today  Served today  Change  Drivers today  Change
    Tebet           9,250    +750         4.8           295     -17             89      -6
    Monas          12,000  -2,000   no riders             0       0              0       0
    Bekasi         31,300  -1,300        37.2           174     -11            186     -11
    Offline                                                                    625     +17
    All zones                                           469     -28            900       0

    Earnings today:         Rp 24,000 an hour (change 0)
    Fares paid today:       Rp 8,174,950 an hour (change -504,950)
    Unserved today:         461 of 930 requests an hour (change +34)
    Over the target today:  Bekasi

    """
  with_tool(() => {
    expect Setup(zone_rows, trip_rows, options).run() == CommandResult { stdout }
  })
}

test "today's whole fleet may be offline" with scenarios {
  options = "--fleet 80 --fuel 9000 --floor 8000 --ceiling 30000 --step 1000 --target-wait 8"
    + " --min-earnings 15000 --compare"
  stdout = """
    Zone       Fare (Rp)  Wait (min)  Requests/h  Served/h  Unserved/h  Priced out/h
    Bogor         11,000         7.7         119        87          32            81
    All zones                                119        87          32            81

    Zone     Waiting  On a ride  Riding in empty  Drivers
    Bogor         13         31                0       44
    Offline                                            36
    Fleet         13         31                0       80

    Driver earnings:   Rp 15,000 an hour, after Rp 6,429 of fuel
    Unserved demand:   32 of 119 requests an hour
    Short of drivers:  no zones

    Zone       Fare today  Change  Wait today  Served today  Change  Drivers today  Change
    Bogor           3,000  +8,000  no drivers             0     +87              0     +44
    Offline                                                                     80     -44
    All zones                                             0     +87             80       0

    Earnings today:         none, since the whole fleet is offline
    Fares paid today:       Rp 0 an hour (change +957,000)
    Unserved today:         200 of 200 requests an hour (change -168)
    Over the target today:  Bogor

    """
  with_tool(() => {
    expect Setup("Bogor,3000,0.4", "Bogor,Bogor,200,20", options).run() == CommandResult { stdout }
  })
}

test "a comparison that can't be made is named as the cause, and there's no report" with scenarios {
  (minutes, cause) = each(
    ("1e15", "today's market couldn't be balanced"),
    ("10", "today's numbers or the changes are too large to show"),
  )
  zone_rows = "Depok,10000,0; Kota,1000000000000000000,0"
  trip_rows = "Depok,Depok,300,10; Depok,Kota,0,{minutes}; Kota,Depok,300,10; Kota,Kota,300,10"
  options = "--fleet 1000000 --fuel 6000 --floor 10000 --ceiling 10000 --step 500 --target-wait 5"
  setup = Setup(zone_rows, trip_rows, options)
  with_tool(() => {
    expect setup.run().exit_code == 0
    expect setup.run("--compare") == CommandResult {
      exit_code: 1,
      stderr: "fares: the comparison failed, since {cause}. Is an input far too large or too small?\n",
    }
  })
}

test "the earnings are after the commission, which is shown beside the fuel" with scenarios {
  stdout = """
    Zone       Fare (Rp)  Wait (min)  Requests/h  Served/h  Unserved/h  Priced out/h
    Sudirman      10,000         3.2         405       377          28             0
    Kemang        14,000         4.1         670       591          79             0
    Depok         25,000         4.9         921       775         146           139
    All zones                              1,996     1,743         253           139

    Zone      Waiting  On a ride  Riding in empty  Drivers
    Sudirman       81         87                0      168
    Kemang         30        192               44      266
    Depok          24        445              297      766
    Fleet         135        724              341    1,200

    Driver earnings:   Rp 20,940 an hour, after Rp 0 of fuel and Rp 5,235 of commission
    Unserved demand:   253 of 1,996 requests an hour
    Short of drivers:  no zones

    """
  with_tool(() => {
    expect corridor.run("--fleet 1200 --fuel 0 --commission 20") == CommandResult { stdout }
  })
}

test "the ceiling is on what the rider pays, commission and all" with scenarios {
  stdout = """
    Zone       Fare (Rp)  Wait (min)  Requests/h  Served/h  Unserved/h  Priced out/h
    Sudirman      10,000         3.3         405       373          32             0
    Kemang        16,000         4.3         618       538          80            52
    Depok         28,000        17.4         813       402         411           247  short of drivers
    All zones                              1,836     1,313         523           299

    Zone      Waiting  On a ride  Riding in empty  Drivers
    Sudirman       60         86                0      146
    Kemang         24        175               60      259
    Depok           1        231              143      375
    Fleet          85        492              203      780

    Driver earnings:   Rp 27,829 an hour, after Rp 0 of fuel and Rp 2,420 of commission
    Unserved demand:   523 of 1,836 requests an hour
    Short of drivers:  Depok

    """
  with_tool(() => {
    expect corridor.run("--fleet 780 --fuel 0 --ceiling 28000 --commission 8")
      == CommandResult { stdout }
  })
}

test "today has the same commission, and held fares and fares paid include it" with scenarios {
  stdout = """
    Zone       Fare (Rp)  Wait (min)  Requests/h  Served/h  Unserved/h  Priced out/h
    Sudirman      12,000         3.0         370       348          22             0  held
    Kemang        14,000         3.7         670       603          67             0  held
    Depok         24,000         4.8         963       814         149            97  held
    All zones                              2,003     1,765         238            97

    Zone      Waiting  On a ride  Riding in empty  Drivers
    Sudirman      108         80                0      188
    Kemang         44        196               45      285
    Depok          26        467              314      807
    Fleet         178        743              359    1,280

    Driver earnings:   Rp 21,352 an hour, after Rp 0 of fuel and Rp 3,768 of commission
    Unserved demand:   238 of 2,003 requests an hour
    Short of drivers:  no zones

    Zone       Fare today  Change  Wait today  Served today  Change  Drivers today  Change
    Sudirman       12,000       0         3.0           349      -1            199     -11
    Kemang         14,000       0         3.4           615     -12            316     -31
    Depok          22,000  +2,000         7.2           790     +24            765     +42
    All zones                                         1,754     +11          1,280       0

    Earnings today:         Rp 20,042 an hour (change +1,310)
    Fares paid today:       Rp 30,178,000 an hour (change +1,976,000)
    Unserved today:         346 of 2,100 requests an hour (change -108)
    Over the target today:  Depok

    """
  with_tool(() => {
    held = "zone,fare\nSudirman,12000\nKemang,14000\nDepok,24000\n"
    expect corridor.run_holding(held, "--fleet 1280 --fuel 0 --commission 15 --compare")
      == CommandResult { stdout }
  })
}

test "a commission of 0 is the same as none" with scenarios {
  stdout = """
    Zone       Fare (Rp)  Wait (min)  Requests/h  Served/h  Unserved/h  Priced out/h
    Sudirman      10,000         3.0         405       381          24             0
    Kemang        14,000         3.8         670       599          71             0
    Depok         25,000         4.7         921       785         136           139
    All zones                              1,996     1,765         231           139

    Zone      Waiting  On a ride  Riding in empty  Drivers
    Sudirman      105         88                0      193
    Kemang         38        195               44      277
    Depok          29        450              301      780
    Fleet         172        733              345    1,250

    Driver earnings:   Rp 20,262 an hour, after Rp 5,177 of fuel
    Unserved demand:   231 of 1,996 requests an hour
    Short of drivers:  no zones

    """
  option = each("--commission 0", "")
  with_tool(() => { expect corridor.run(option) == CommandResult { stdout } })
}

test "no commission is shown if the whole fleet is offline" with scenarios {
  stdout = """
    Zone       Fare (Rp)  Wait (min)  Requests/h  Served/h  Unserved/h  Priced out/h
    Sudirman      35,000  no drivers         217         0         217           153  short of drivers
    Kemang        35,000  no drivers         387         0         387           283  short of drivers
    Depok         35,000  no drivers         636         0         636           424  short of drivers
    All zones                              1,240         0       1,240           860

    Zone      Waiting  On a ride  Riding in empty  Drivers
    Sudirman        0          0                0        0
    Kemang          0          0                0        0
    Depok           0          0                0        0
    Offline                                          1,250
    Fleet           0          0                0    1,250

    Driver earnings:   none, since the whole fleet is offline
    Unserved demand:   1,240 of 1,240 requests an hour
    Short of drivers:  Sudirman, Kemang, Depok

    """
  with_tool(() => {
    expect corridor.run("--fuel 0 --min-earnings 500000 --commission 20")
      == CommandResult { stdout }
  })
}

// A driver who keeps half of each fare chooses as one would who kept it all, but whose fuel and
// least earnings were twice as high.
test "a commission moves fares and drivers as dearer fuel and a higher minimum would"
    with scenarios {
  (percent, times) = each((50, 2), (75, 4), (90, 10))
  (fuel, least) = each((1_500, 1), (0, 9_000), (900, 2_100))
  with_tool(() => {
    charged = example.run("--fuel {fuel} --min-earnings {least} --commission {percent}")
    dearer = example.run("--fuel {times * fuel} --min-earnings {times * least}")
    expect charged.exit_code == 0 and dearer.exit_code == 0
    expect charged.stdout.cut_text("Driver earnings:").0
      == dearer.stdout.cut_text("Driver earnings:").0
  })
}

test "a commission has to be a whole number from 0 to 99" with scenarios {
  (percent, problem) = each(
    ("100", "--commission: must be from 0 to 99"),
    ("-1", "--commission: must be from 0 to 99"),
    ("12.5", "--commission has to be an integer"),
    ("20.0", "--commission has to be an integer"),
    ("20%", "--commission has to be an integer"),
    ("", "--commission has to be an integer"),
  )
  with_tool(() => {
    expect corridor.run("--commission \"{percent}\"") == refused("{problem} (see --help)")
  })
}

test "--help gives the commission and its default" with scenarios {
  with_tool(() => {
    line = run_command("--help").stdout.lines().first_where(line => line.contains("--commission"))
    expect line is some(found)
      and found.starts_with("  --commission PERCENT ")
      and found.ends_with("(0 by default)")
  })
}

type ZoneTotal = Int where 1 <= it <= 3

// What a report looks like with its zones in another order, and nothing else changed.
fn rearranged(output: Str, order: [Int]) -> Text {
  lines = output.lines()
  var moved = lines.map(line => "{line}")
  for header, line in lines {
    if not line.starts_with("Zone  ") { continue }
    for at, zone in order { moved[header + 1 + at] = lines[header + 1 + zone] }
  }

  short = order.filter(zone => lines[1 + zone].ends_with("short of drivers"))
  if not short.is_empty() {
    names = short.map(zone => lines[1 + zone].cut_text("  ").0)
    moved[lines.size - 1] = "Short of drivers:  {names.join(", ")}"
  }

  moved.join("\n") + "\n"
}

test "reordering the rows of the files changes only the order in which zones are printed" (
  seed: Int,
  size: ZoneTotal,
) with scenarios {
  case = twinned(plausible_case(seed, size).with_riders(each(Riders.all), seed))
  options = "--fleet {case.conditions.fleet} --fuel 6000 --floor 8000 --ceiling 20000 --step 500"
    + " --target-wait 5"
  (zone_rows, trip_rows) = file_rows(case.city)
  var rng = random.new(seed)
  order = rng.sample(List.filled_by(zone_rows.size, at => at), zone_rows.size)
  shuffled_zones = order.map(zone => zone_rows[zone]).join("\n")
  shuffled_trips = rng.sample(trip_rows, trip_rows.size).join("\n")
  with_tool(() => {
    first = setup_of(case.city, options).run()
    expect first.exit_code == 0
    expect Setup(shuffled_zones, shuffled_trips, options).run()
      == CommandResult { stdout: rearranged(first.stdout, order) }
  })
}

test "fuel and the minimum earnings have to be whole rupiah" with scenarios {
  (fuel, min_earnings, option) = each(
    ("6.000", "1000", "--fuel"),
    ("6000", "20.000", "--min-earnings"),
    ("6000.5", "1000", "--fuel"),
    ("6000", "1000.5", "--min-earnings"),
  )
  with_tool(() => {
    expect kota.run("--fuel {fuel} --min-earnings {min_earnings}")
      == refused("{option} has to be an integer (see --help)")
  })
}

test "fuel may be free, and the minimum earnings as low as 1" with scenarios {
  stdout = """
    Zone       Fare (Rp)  Wait (min)  Requests/h  Served/h  Unserved/h  Priced out/h
    Kota          10,000         4.0         300       240          60             0
    All zones                                300       240          60             0

    Zone   Waiting  On a ride  Riding in empty  Drivers
    Kota        25         48                0       73
    Fleet       25         48                0       73

    Driver earnings:   Rp 32,877 an hour, after Rp 0 of fuel
    Unserved demand:   60 of 300 requests an hour
    Short of drivers:  no zones

    """
  min_earnings = each("20000", "1")
  with_tool(() => {
    expect kota.run("--target-wait 4 --patience 8 --fuel 0 --min-earnings {min_earnings}")
      == CommandResult { stdout }
  })
}

test "lines of only spaces or tabs don't change the report" with scenarios {
  spaced = Setup {
    ..kota,
    zones: "  \n{zones_header}   \nKota,10000,0.5\n \t\n",
    trips: "{kota.trips}\n  ",
  }

  options = "--target-wait 4 --patience 8 --fuel 0 --min-earnings 20000"
  with_tool(() => {
    plain = kota.run(options)
    expect plain.exit_code == 0
    expect spaced.run(options) == plain
  })
}

test "a short row after a line of spaces is refused, on its own line" with scenarios {
  zones = zones_header + "Kota,10000,0.5\n   \n  Depok\n"
  with_tool(() => {
    expect Setup { ..kota, zones }.run()
      == refused("zones: a row has a different number of cells than the header, on line 4")
  })
}

type Thousands = Int where 1_000 <= it <= 999_999_999

// The options come from --help, so this covers any that's added later with RP as its value.
test "rupiah with a thousands mark are refused, wherever they're given" (amount: Thousands)
    with scenarios {
  mark = each(".", ",", " ", "'", "_")
  marked = each(amount, amount / 1_000 * 1_000).with_commas().replace(",", mark)
  with_tool(() => {
    help = run_command("--help").stdout
    options = help.lines().filter(line => line.contains(" RP ")).map(line => line.trim().cut(' ').0)
    expect options.size >= 5
    for option in options {
      expect commute.run("{option} \"{marked}\"")
        == refused("{option} has to be an integer (see --help)")
    }

    for cell in [marked, "\"{marked}\""] {
      result = Setup { ..kota, zones: "{zones_header}Kota,{cell},0" }.run()
      expect result.exit_code == 2 and result.stdout == ""
      expect result.stderr.starts_with("fares: zones: ") and result.stderr.ends_with("on line 2\n")
    }
  })
}

test "a base fare of 22,000.00 is refused, and one of 1000 isn't" with scenarios {
  zones =
    "zone,base_fare,price_sensitivity,notes\nTangerang,1000,1.2,promotion\nBekasi,22,000.00,1.1\n"
  with_tool(() => {
    expect Setup { ..towns, zones }.run()
      == refused("zones: base_fare: must be 1000 or more, with no thousands mark, on line 3")
  })
}

test "a held fare of 22,000.00 is refused, even if Rp 22 is allowed" with scenarios {
  held = "zone,fare,notes\nBekasi,22,000.00\nTangerang,22000,as today\n"
  with_tool(() => {
    expect towns.run_holding(held, "--floor 1 --step 1")
      == refused("held: fare: must be 1000 or more, with no thousands mark, on line 2")
  })
}

test "a second --hold is refused" with scenarios {
  with_tool(() => {
    write_file("east", "zone,fare\nBekasi,20000\n")
    write_file("west", "zone,fare\nTangerang,21000\n")
    expect towns.run("--hold east --hold west")
      == refused("--hold can only be given once (see --help)")
  })
}

test "a file that's named --hold isn't a second use of the option" with scenarios {
  with_tool(() => {
    write_file("--hold", commute.zones)
    write_file("empty", "")
    expect run_command("{commute.options} --hold empty -- --hold trips").exit_code == 0
  })
}

// The options come from --help, so this covers any that's added later.
test "no option drops a file that it's given, and the others take their last value" with scenarios {
  options = "zones trips {commute.options} --pickup 2 --min-earnings 1000 --commission 10"
  joiner = each(" ", "=")
  with_tool(() => {
    write_file("empty", "")
    once = run_command(options)
    expect once.exit_code == 0

    help = run_command("--help").stdout.lines().filter(line => line.starts_with("  --"))
    expect help.size >= 12
    for line in help {
      (option, some(value)) = line.trim().cut_text("  ").0.cut(' ') else continue
      if value == "FILE" {
        expect run_command("{option}{joiner}empty {options} {option} empty")
          == refused("{option} can only be given once (see --help)")
      } else {
        expect run_command("{option}{joiner}7 {options}") == once
      }
    }
  })
}

test "the pickup adds to the wait, and keeps drivers busy" with scenarios {
  // 25 drivers make the search 2 minutes, and 4 rides a minute of 5 + 10 minutes take 60 more.
  stdout = """
    Zone       Fare (Rp)  Wait (min)  Requests/h  Served/h  Unserved/h  Priced out/h
    Kota          10,000         7.0         300       240          60             0
    All zones                                300       240          60             0

    Zone   Waiting  On a ride  Riding in empty  Drivers
    Kota        25         60                0       85
    Fleet       25         60                0       85

    Driver earnings:   Rp 24,000 an hour, after Rp 4,235 of fuel
    Unserved demand:   60 of 300 requests an hour
    Short of drivers:  no zones

    """
  with_tool(() => {
    expect kota.run("--fleet 85 --patience 8 --pickup 5") == CommandResult { stdout }
  })
}

test "an option that's left out has the default that README.md gives" with scenarios {
  (option, default, other) =
    each(("--pickup", "2", "2.1"), ("--patience", "15", "14"), ("--min-earnings", "1000", "1001"))
  fleet = if option == "--min-earnings" { "--fleet 5000" } else { "--fleet 73" }
  with_tool(() => {
    left_out = kota.run(fleet)
    expect left_out.exit_code == 0
    expect kota.run("{fleet} {option} {default}") == left_out
    expect kota.run("{fleet} {option} {other}").stdout != left_out.stdout
  })
}

test "a commission sends drivers offline who would take home less than the minimum" with scenarios {
  // 73 drivers share Rp 2,400,000 an hour, less Rp 600,000 of commission and Rp 288,000 of fuel.
  options = "--fleet 90 --patience 8 --min-earnings 20712"
  with_tool(() => {
    expect not kota.run(options).stdout.contains("Offline")
    printed = kota.run("{options} --commission 25").stdout
    expect printed.contains("\nOffline                                            17\n")
    expect printed.contains("Rp 20,712 an hour, after Rp 3,945 of fuel and Rp 8,219 of commission")
  })
}

test "even one offline driver has a row" with scenarios {
  // 73 drivers earn Rp 28,931.5 an hour, so any more than that go offline.
  with_tool(() => {
    result = kota.run("--fleet 74 --patience 8 --min-earnings 28932")
    expect result.stdout.split_text("\n\n").get(1) == """
      Zone     Waiting  On a ride  Riding in empty  Drivers
      Kota          25         48                0       73
      Offline                                             1
      Fleet         25         48                0       74
      """
  })
}

test "results that are too large to show print no numbers" with scenarios {
  with_tool(() => {
    expect Setup("Kota,10000,0", "Kota,Kota,1e17,10", commute.options).run("--fleet 1000000")
      == CommandResult {
        exit_code: 1,
        stderr: "fares: the results are too large to show. Is an input far too large or too small?\n",
      }
  })
}
