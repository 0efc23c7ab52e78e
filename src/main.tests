// These tests run the real main on a simulated machine.
import server/scenarios { CommandResult, run_command, start_command, write_file }

pub const zones_header = "zone,base_fare,price_sensitivity\n"
const trips_header = "from,to,trips_per_hour,minutes\n"

// The text of a city's two files, and the options that it's usually run with.
pub data Setup { zones: Text, trips: Text, options: Text }

// Puts the rows below their headers. To save room, a semicolon ends a row too.
pub fn Setup.new(zone_rows: Str, trip_rows: Str, options: Str) -> Setup {
  Setup {
    zones: zones_header + zone_rows.replace("; ", "\n"),
    trips: trips_header + trip_rows.replace("; ", "\n"),
    options,
  }
}

// An option that's given here overrides the usual one, since the program takes the last value.
pub fn Setup.run(self, options: Str = "") -> CommandResult {
  write_file("zones", @zones)
  write_file("trips", @trips)
  run_command("zones trips {@options} {options}")
}

// `held` is the text of the file of held fares.
pub fn Setup.run_holding(self, held: Str, options: Str = "") -> CommandResult {
  write_file("held", held)
  @run("--hold held {options}")
}

// The rows of a city's zones file and of its trips file.
pub fn file_rows(city: City) -> (List<Text>, List<Text>) {
  var zone_rows = List<Text>(), trip_rows = List<Text>()
  for from, zone in city.zones {
    zone_rows.push("{zone.name},{zone.base_fare},{zone.price_sensitivity}")
    for to, route in city.routes[from] {
      trip_rows.push("{zone.name},{city.zones[to].name},{route.trips_per_hour},{route.minutes}")
    }
  }

  (zone_rows, trip_rows)
}

pub fn setup_of(city: City, options: Str) -> Setup {
  (zone_rows, trip_rows) = file_rows(city)
  Setup(zone_rows.join("\n"), trip_rows.join("\n"), options)
}

// Everyone rides from Depok to Kota, as in the case that equilibrium.tests works by hand.
pub const commute = Setup(
  "Depok,10000,0; Kota,10000,0\n",
  "Depok,Depok,0,10; Depok,Kota,300,20; Kota,Depok,0,15; Kota,Kota,0,10\n",
  "--fleet 173 --fuel 6000 --floor 5000 --ceiling 10000 --step 500 --target-wait 3.5 --patience 8",
)

// Five requests a minute for rides of 10 minutes, at a fare that can't move.
pub const kota = Setup(
  "Kota,10000,0",
  "Kota,Kota,300,10",
  "--fleet 73 --fuel 6000 --floor 10000 --ceiling 10000 --step 500 --target-wait 7",
)

// Two towns that nobody rides between.
pub const towns = Setup(
  "Bekasi,22000,1.1; Tangerang,22000,1.2",
  "Bekasi,Bekasi,55,9; Bekasi,Tangerang,0,87; Tangerang,Bekasi,0,88; Tangerang,Tangerang,145,8",
  "--fleet 115 --fuel 3000 --floor 10000 --ceiling 35000 --step 500 --target-wait 5",
)

// Three zones in a line, where most riders head for Sudirman.
pub const corridor = Setup(
  "Sudirman,12000,0.5; Kemang,14000,0.6; Depok,22000,1.1",
  """
    Sudirman,Sudirman,300,10; Sudirman,Kemang,60,17; Sudirman,Depok,10,36
    Kemang,Sudirman,420,20; Kemang,Kemang,210,11; Kemang,Depok,40,26
    Depok,Sudirman,480,45; Depok,Kemang,260,32; Depok,Depok,320,14
    """,
  "--fleet 1250 --fuel 6000 --floor 10000 --ceiling 35000 --step 1000 --target-wait 5",
)

const example_zones: Str = embed "../example/zones.csv"
const example_trips: Str = embed "../example/trips.csv"
pub const example_held: Str = embed "../example/held.csv"

// The city that README.md shows.
pub const example = Setup {
  zones: example_zones,
  trips: example_trips,
  options: "--fleet 4500 --fuel 6000 --floor 10000 --ceiling 35000 --step 500 --target-wait 5",
}

// The machine starts with the files of `commute`, named zones and trips.
pub fn with_tool(scene: fn()) {
  scenarios.run(
    main,
    autostart: false,
    files: [("zones", commute.zones), ("trips", commute.trips)],
    scene,
  )
}

pub fn refused(message: Str) -> CommandResult {
  CommandResult { exit_code: 2, stderr: "fares: {message}\n" }
}

test "the whole report" with scenarios {
  stdout = """
    Zone       Fare (Rp)  Wait (min)  Requests/h  Served/h  Unserved/h  Priced out/h
    Depok         10,000         4.0         300       240          60             0  short of drivers
    Kota           5,000   no riders           0         0           0             0
    All zones                                300       240          60             0

    Zone   Waiting  On a ride  Riding in empty  Drivers
    Depok       25         88               60      173
    Kota         0          0                0        0
    Fleet       25         88               60      173

    Driver earnings:   Rp 8,740 an hour, after Rp 5,133 of fuel
    Unserved demand:   60 of 300 requests an hour
    Short of drivers:  Depok

    """
  with_tool(() => { expect commute.run() == CommandResult { stdout } })
}

test "drivers who can't earn the minimum are shown as offline" with scenarios {
  stdout = """
    Zone       Fare (Rp)  Wait (min)  Requests/h  Served/h  Unserved/h  Priced out/h
    Depok         10,000  no drivers         300         0         300             0  short of drivers
    Kota           5,000   no riders           0         0           0             0
    All zones                                300         0         300             0

    Zone     Waiting  On a ride  Riding in empty  Drivers
    Depok          0          0                0        0
    Kota           0          0                0        0
    Offline                                           173
    Fleet          0          0                0      173

    Driver earnings:   none, since the whole fleet is offline
    Unserved demand:   300 of 300 requests an hour
    Short of drivers:  Depok

    """
  with_tool(() => {
    expect commute.run("--min-earnings 20000") == CommandResult { stdout }
  })
}

test "an error names the file that's missing or wrong" with scenarios {
  with_tool(() => {
    expect run_command("zones lost {commute.options}") == refused("lost: no such file or folder")
    write_file("empty", "zone,base_fare,price_sensitivity\n")
    expect run_command("empty trips {commute.options}") == refused("empty: there are no zones")
    write_file("stray", commute.trips + "Kota,Bogor,1,60\n")
    expect run_command("zones stray {commute.options}")
      == refused("stray: Bogor isn't in the zones file, on line 6")
  })
}

test "an impossible option is refused" with scenarios {
  (option, message) = each(
    ("--fleet 0", "--fleet"),
    ("--fuel -1", "--fuel"),
    ("--fuel inf", "--fuel"),
    ("--step 0", "--step"),
    ("--floor 0", "--floor"),
    ("--patience 0", "--patience"),
    ("--min-earnings 0", "--min-earnings"),
    ("--target-wait 4.25", "--target-wait"),
    ("--floor 10500", "--floor is above --ceiling"),
    ("--step 10001", "no multiple of --step is between --floor and --ceiling"),
    ("--pickup 3.5", "--target-wait has to be longer than --pickup"),
  )
  with_tool(() => {
    result = commute.run("{option}")
    expect result.exit_code == 2 and result.stdout == ""
    expect result.stderr.starts_with("fares: {message}")
  })
}

test "a target that's only just longer than the pickup is accepted" with scenarios {
  pickup = each("3.4", "3.499")
  with_tool(() => { expect commute.run("--pickup {pickup}").exit_code == 0 })
}

test "a market that can't be balanced prints no numbers" with scenarios {
  zones = zones_header + "Depok,10000,5000\nKota,10000,0\n"
  with_tool(() => {
    expect Setup { ..commute, zones }.run() == CommandResult {
      exit_code: 1,
      stderr: "fares: the market couldn't be balanced. Is an input far too large or too small?\n",
    }
  })
}

test "a reader that goes away ends the tool with 141" with scenarios {
  with_tool(() => {
    process = start_command("zones trips {commute.options}")
    process.close_output()
    expect process.wait_for_exit(1m) == 141
  })
}

test "a zone is held at its fare, and one whose fare is blank is free" with scenarios {
  stdout = """
    Zone       Fare (Rp)  Wait (min)  Requests/h  Served/h  Unserved/h  Priced out/h
    Sudirman      10,000         3.1         405       379          26             0
    Kemang        20,000         3.0         541       510          31           129  held
    Depok         27,000         4.5         846       727         119           214
    All zones                              1,792     1,616         176           343

    Zone      Waiting  On a ride  Riding in empty  Drivers
    Sudirman       90         87                0      177
    Kemang        147        166               31      344
    Depok          32        417              280      729
    Fleet         269        670              311    1,250

    Driver earnings:   Rp 22,171 an hour, after Rp 4,713 of fuel
    Unserved demand:   176 of 1,792 requests an hour
    Short of drivers:  no zones

    """
  with_tool(() => {
    expect corridor.run_holding(
      "Fare,note,Zone\n,let it float,Depok\n  \n20000,promised until June, KEMANG \n"
    ) == CommandResult { stdout }
  })
}

test "a held zone that misses the target is over it, and isn't short" with scenarios {
  stdout = """
    Zone       Fare (Rp)  Wait (min)  Requests/h  Served/h  Unserved/h  Priced out/h
    Sudirman      10,000         2.9         405       383          22             0
    Kemang        12,000         4.5         735       630         105             0
    Depok         22,000         7.4       1,060       783         277             0  held, over the target
    All zones                              2,200     1,796         404             0

    Zone      Waiting  On a ride  Riding in empty  Drivers
    Sudirman      131         88                0      219
    Kemang         19        205               51      275
    Depok           7        450              299      756
    Fleet         157        743              350    1,250

    Driver earnings:   Rp 17,650 an hour, after Rp 5,247 of fuel
    Unserved demand:   404 of 2,200 requests an hour
    Short of drivers:  no zones
    Over the target:   Depok

    """
  with_tool(() => {
    expect corridor.run_holding("zone,fare\nDepok,22000\n") == CommandResult { stdout }
  })
}

test "a zone that's held at the highest fare is short, though a lower one would serve it"
    with scenarios {
  zone_rows = "Ancol,9000,2.3; Bogor,12000,2.5"
  trip_rows = "Ancol,Ancol,12.7,13; Ancol,Bogor,5.7,50; Bogor,Ancol,159.9,50; Bogor,Bogor,0,13"
  options = "--fleet 161 --fuel 3000 --floor 8000 --ceiling 40300 --step 500 --target-wait 9.6"
    + " --patience 30 --min-earnings 15000"
  stdout = """
    Zone       Fare (Rp)  Wait (min)  Requests/h  Served/h  Unserved/h  Priced out/h
    Ancol         40,000        14.9           1         0           1            17  held, short of drivers
    Bogor         36,000         9.6          10         8           2           150
    All zones                                 11         8           3           167

    Zone     Waiting  On a ride  Riding in empty  Drivers
    Ancol          1          0                0        1
    Bogor          3          7                7       17
    Offline                                           143
    Fleet          4          7                7      161

    Driver earnings:   Rp 15,000 an hour, after Rp 2,337 of fuel
    Unserved demand:   3 of 11 requests an hour
    Short of drivers:  Ancol

    """
  with_tool(() => {
    expect Setup(zone_rows, trip_rows, options).run_holding("zone,fare\nAncol,40000\n")
      == CommandResult { stdout }
  })
}

test "an error in the held fares names their file" with scenarios {
  with_tool(() => {
    expect corridor.run_holding("zone,fare\nSudirman,12000\nDepok,24500\n")
      == refused("held: fare: 24500 isn't a multiple of --step, on line 3")
    expect corridor.run_holding("zone,fare\nKemang,15000\n\nSudirman,9000\n")
      == refused("held: fare: 9000 is under --floor, on line 4")
    expect corridor.run("--hold lost") == refused("lost: no such file or folder")
  })
}

test "holding no zones changes nothing" with scenarios {
  held = each("", "zone,fare\n", "zone,fare\nDepok,\n")
  with_tool(() => {
    free = corridor.run()
    expect free.exit_code == 0 and corridor.run_holding(held) == free
  })
}

test "the example city's own fares are compared with today's" with scenarios {
  stdout = """
    Zone       Fare (Rp)  Wait (min)  Requests/h  Served/h  Unserved/h  Priced out/h
    Sudirman      12,000         2.7         670       642          28             0  held
    Kuningan      12,000         2.8         750       716          34             0  held
    Kota Tua      17,000         4.4         771       665         106           129  held
    Kemang        16,000         3.2       1,241     1,155          86           104  held
    Cawang        16,500         3.4       1,298     1,188         110           207  held
    Depok         30,000         3.9       1,276     1,137         139           519  held
    Bekasi        30,000        16.2       1,386       714         672           564  held, over the target
    Tangerang     35,000        93.8         450        63         387           300  held, short of drivers
    All zones                              7,842     6,280       1,562         1,823

    Zone       Waiting  On a ride  Riding in empty  Drivers
    Sudirman       229        161                0      390
    Kuningan       192        190                0      382
    Kota Tua        18        271               59      348
    Kemang          96        414              135      645
    Cawang          63        444              144      651
    Depok           58        744              489    1,291
    Bekasi           1        477              264      742
    Tangerang        0         51                0       51
    Fleet          657      2,752            1,091    4,500

    Driver earnings:   Rp 22,303 an hour, after Rp 5,123 of fuel
    Unserved demand:   1,562 of 7,842 requests an hour
    Short of drivers:  Tangerang
    Over the target:   Bekasi

    Zone       Fare today   Change  Wait today  Served today  Change  Drivers today  Change
    Sudirman       12,000        0         2.6           647      -5            530    -140
    Kuningan       12,000        0         2.6           725      -9            566    -184
    Kota Tua       14,000   +3,000         3.2           837    -172            528    -180
    Kemang         14,000   +2,000         2.7         1,286    -131            902    -257
    Cawang         14,000   +2,500         2.7         1,440    -252          1,021    -370
    Depok          22,000   +8,000        22.2           767    +370            813    +478
    Bekasi         22,000   +8,000       198.6           138    +576             92    +650
    Tangerang      22,000  +13,000       174.0            60      +3             48      +3
    All zones                                          5,900    +380          4,500       0

    Earnings today:         Rp 15,252 an hour (change +7,051)
    Fares paid today:       Rp 87,576,000 an hour (change +35,842,000)
    Unserved today:         3,765 of 9,665 requests an hour (change -2,203)
    Over the target today:  Depok, Bekasi, Tangerang

    """
  with_tool(() => {
    expect example.run_holding(example_held, "--compare") == CommandResult { stdout }
  })
}

test "today's fares may be off the step, under the floor or over the ceiling" with scenarios {
  zone_rows = "Tebet,9250,0.7; Monas,12000,0.5; Bekasi,31300,1.0"
  trip_rows = """
    Tebet,Tebet,240,10; Tebet,Monas,90,18; Tebet,Bekasi,20,34
    Monas,Tebet,0,16; Monas,Monas,0,9; Monas,Bekasi,0,40
    Bekasi,Tebet,310,38; Bekasi,Monas,150,44; Bekasi,Bekasi,120,13
    """
  options = "--fleet 900 --fuel 6000 --floor 10000 --ceiling 30000 --step 1000 --target-wait 5"
    + " --min-earnings 24000 --compare"
  stdout = """
    Zone       Fare (Rp)  Wait (min)  Requests/h  Served/h  Unserved/h  Priced out/h
    Tebet         10,000         4.9         331       278          53            19
    Monas         10,000   no riders           0         0           0             0
    Bekasi        30,000        42.6         605       163         442             0  short of drivers
    All zones                                936       441         495            19

    Zone     Waiting  On a ride  Riding in empty  Drivers
    Tebet         12         71                0       83
    Monas          0          0                0        0
    Bekasi         0         99               76      175
    Offline                                           642
    Fleet         12        170               76      900

    Driver earnings:   Rp 24,000 an hour, after Rp 5,719 of fuel
    Unserved demand:   495 of 936 requests an hour
    Short of drivers:  Bekasi

    Zone       Fare today  Change  Wait today  Served today  Change  Drivers today  Change
    Tebet           9,250    +750         4.8           295     -17             89      -6
    Monas          12,000  -2,000   no riders             0       0              0       0
    Bekasi         31,300  -1,300        37.2           174     -11            186     -11
    Offline                                                                    625     +17
    All zones                                           469     -28            900       0

    Earnings today:         Rp 24,000 an hour (change 0)
    Fares paid today:       Rp 8,174,950 an hour (change -504,950)
    Unserved today:         461 of 930 requests an hour (change +34)
    Over the target today:  Bekasi

    """
  with_tool(() => {
    expect Setup(zone_rows, trip_rows, options).run() == CommandResult { stdout }
  })
}

test "today's whole fleet may be offline" with scenarios {
  options = "--fleet 80 --fuel 9000 --floor 8000 --ceiling 30000 --step 1000 --target-wait 8"
    + " --min-earnings 15000 --compare"
  stdout = """
    Zone       Fare (Rp)  Wait (min)  Requests/h  Served/h  Unserved/h  Priced out/h
    Bogor         11,000         7.7         119        87          32            81
    All zones                                119        87          32            81

    Zone     Waiting  On a ride  Riding in empty  Drivers
    Bogor         13         31                0       44
    Offline                                            36
    Fleet         13         31                0       80

    Driver earnings:   Rp 15,000 an hour, after Rp 6,429 of fuel
    Unserved demand:   32 of 119 requests an hour
    Short of drivers:  no zones

    Zone       Fare today  Change  Wait today  Served today  Change  Drivers today  Change
    Bogor           3,000  +8,000  no drivers             0     +87              0     +44
    Offline                                                                     80     -44
    All zones                                             0     +87             80       0

    Earnings today:         none, since the whole fleet is offline
    Fares paid today:       Rp 0 an hour (change +957,000)
    Unserved today:         200 of 200 requests an hour (change -168)
    Over the target today:  Bogor

    """
  with_tool(() => {
    expect Setup("Bogor,3000,0.4", "Bogor,Bogor,200,20", options).run() == CommandResult { stdout }
  })
}

test "a comparison that can't be made is named as the cause, and there's no report" with scenarios {
  (minutes, cause) = each(
    ("1e15", "today's market couldn't be balanced"),
    ("10", "today's numbers or the changes are too large to show"),
  )
  zone_rows = "Depok,10000,0; Kota,1000000000000000000,0"
  trip_rows = "Depok,Depok,300,10; Depok,Kota,0,{minutes}; Kota,Depok,300,10; Kota,Kota,300,10"
  options = "--fleet 1000000 --fuel 6000 --floor 10000 --ceiling 10000 --step 500 --target-wait 5"
  setup = Setup(zone_rows, trip_rows, options)
  with_tool(() => {
    expect setup.run().exit_code == 0
    expect setup.run("--compare") == CommandResult {
      exit_code: 1,
      stderr: "fares: the comparison failed, since {cause}. Is an input far too large or too small?\n",
    }
  })
}

test "the earnings are after the commission, which is shown beside the fuel" with scenarios {
  stdout = """
    Zone       Fare (Rp)  Wait (min)  Requests/h  Served/h  Unserved/h  Priced out/h
    Sudirman      10,000         3.2         405       377          28             0
    Kemang        14,000         4.1         670       591          79             0
    Depok         25,000         4.9         921       775         146           139
    All zones                              1,996     1,743         253           139

    Zone      Waiting  On a ride  Riding in empty  Drivers
    Sudirman       81         87                0      168
    Kemang         30        192               44      266
    Depok          24        445              297      766
    Fleet         135        724              341    1,200

    Driver earnings:   Rp 20,940 an hour, after Rp 0 of fuel and Rp 5,235 of commission
    Unserved demand:   253 of 1,996 requests an hour
    Short of drivers:  no zones

    """
  with_tool(() => {
    expect corridor.run("--fleet 1200 --fuel 0 --commission 20") == CommandResult { stdout }
  })
}

test "the ceiling is on what the rider pays, commission and all" with scenarios {
  stdout = """
    Zone       Fare (Rp)  Wait (min)  Requests/h  Served/h  Unserved/h  Priced out/h
    Sudirman      10,000         3.3         405       373          32             0
    Kemang        16,000         4.3         618       538          80            52
    Depok         28,000        17.4         813       402         411           247  short of drivers
    All zones                              1,836     1,313         523           299

    Zone      Waiting  On a ride  Riding in empty  Drivers
    Sudirman       60         86                0      146
    Kemang         24        175               60      259
    Depok           1        231              143      375
    Fleet          85        492              203      780

    Driver earnings:   Rp 27,829 an hour, after Rp 0 of fuel and Rp 2,420 of commission
    Unserved demand:   523 of 1,836 requests an hour
    Short of drivers:  Depok

    """
  with_tool(() => {
    expect corridor.run("--fleet 780 --fuel 0 --ceiling 28000 --commission 8")
      == CommandResult { stdout }
  })
}

test "today has the same commission, and held fares and fares paid include it" with scenarios {
  stdout = """
    Zone       Fare (Rp)  Wait (min)  Requests/h  Served/h  Unserved/h  Priced out/h
    Sudirman      12,000         3.0         370       348          22             0  held
    Kemang        14,000         3.7         670       603          67             0  held
    Depok         24,000         4.8         963       814         149            97  held
    All zones                              2,003     1,765         238            97

    Zone      Waiting  On a ride  Riding in empty  Drivers
    Sudirman      108         80                0      188
    Kemang         44        196               45      285
    Depok          26        467              314      807
    Fleet         178        743              359    1,280

    Driver earnings:   Rp 21,352 an hour, after Rp 0 of fuel and Rp 3,768 of commission
    Unserved demand:   238 of 2,003 requests an hour
    Short of drivers:  no zones

    Zone       Fare today  Change  Wait today  Served today  Change  Drivers today  Change
    Sudirman       12,000       0         3.0           349      -1            199     -11
    Kemang         14,000       0         3.4           615     -12            316     -31
    Depok          22,000  +2,000         7.2           790     +24            765     +42
    All zones                                         1,754     +11          1,280       0

    Earnings today:         Rp 20,042 an hour (change +1,310)
    Fares paid today:       Rp 30,178,000 an hour (change +1,976,000)
    Unserved today:         346 of 2,100 requests an hour (change -108)
    Over the target today:  Depok

    """
  with_tool(() => {
    held = "zone,fare\nSudirman,12000\nKemang,14000\nDepok,24000\n"
    expect corridor.run_holding(held, "--fleet 1280 --fuel 0 --commission 15 --compare")
      == CommandResult { stdout }
  })
}

test "a commission of 0 is the same as none" with scenarios {
  stdout = """
    Zone       Fare (Rp)  Wait (min)  Requests/h  Served/h  Unserved/h  Priced out/h
    Sudirman      10,000         3.0         405       381          24             0
    Kemang        14,000         3.8         670       599          71             0
    Depok         25,000         4.7         921       785         136           139
    All zones                              1,996     1,765         231           139

    Zone      Waiting  On a ride  Riding in empty  Drivers
    Sudirman      105         88                0      193
    Kemang         38        195               44      277
    Depok          29        450              301      780
    Fleet         172        733              345    1,250

    Driver earnings:   Rp 20,262 an hour, after Rp 5,177 of fuel
    Unserved demand:   231 of 1,996 requests an hour
    Short of drivers:  no zones

    """
  option = each("--commission 0", "")
  with_tool(() => { expect corridor.run(option) == CommandResult { stdout } })
}

test "no commission is shown if the whole fleet is offline" with scenarios {
  stdout = """
    Zone       Fare (Rp)  Wait (min)  Requests/h  Served/h  Unserved/h  Priced out/h
    Sudirman      35,000  no drivers         217         0         217           153  short of drivers
    Kemang        35,000  no drivers         387         0         387           283  short of drivers
    Depok         35,000  no drivers         636         0         636           424  short of drivers
    All zones                              1,240         0       1,240           860

    Zone      Waiting  On a ride  Riding in empty  Drivers
    Sudirman        0          0                0        0
    Kemang          0          0                0        0
    Depok           0          0                0        0
    Offline                                          1,250
    Fleet           0          0                0    1,250

    Driver earnings:   none, since the whole fleet is offline
    Unserved demand:   1,240 of 1,240 requests an hour
    Short of drivers:  Sudirman, Kemang, Depok

    """
  with_tool(() => {
    expect corridor.run("--fuel 0 --min-earnings 500000 --commission 20")
      == CommandResult { stdout }
  })
}

// A driver who keeps half of each fare chooses as one would who kept it all, but whose fuel and
// least earnings were twice as high.
test "a commission moves fares and drivers as dearer fuel and a higher minimum would"
    with scenarios {
  (percent, times) = each((50, 2), (75, 4), (90, 10))
  (fuel, least) = each((1_500, 1), (0, 9_000), (900, 2_100))
  with_tool(() => {
    charged = example.run("--fuel {fuel} --min-earnings {least} --commission {percent}")
    dearer = example.run("--fuel {times * fuel} --min-earnings {times * least}")
    expect charged.exit_code == 0 and dearer.exit_code == 0
    expect charged.stdout.cut_text("Driver earnings:").0
      == dearer.stdout.cut_text("Driver earnings:").0
  })
}

test "a commission has to be a whole number from 0 to 99" with scenarios {
  (percent, problem) = each(
    ("100", "--commission: must be from 0 to 99"),
    ("-1", "--commission: must be from 0 to 99"),
    ("12.5", "--commission has to be an integer"),
    ("20.0", "--commission has to be an integer"),
    ("20%", "--commission has to be an integer"),
    ("", "--commission has to be an integer"),
  )
  with_tool(() => {
    expect corridor.run("--commission \"{percent}\"") == refused("{problem} (see --help)")
  })
}

test "--help gives the commission and its default" with scenarios {
  with_tool(() => {
    line = run_command("--help").stdout.lines().first_where(line => line.contains("--commission"))
    expect line is some(found)
      and found.starts_with("  --commission PERCENT ")
      and found.ends_with("(0 by default)")
  })
}

test "fuel and the minimum earnings have to be whole rupiah" with scenarios {
  (fuel, min_earnings, option) = each(
    ("6.000", "1000", "--fuel"),
    ("6000", "20.000", "--min-earnings"),
    ("6000.5", "1000", "--fuel"),
    ("6000", "1000.5", "--min-earnings"),
  )
  with_tool(() => {
    expect kota.run("--fuel {fuel} --min-earnings {min_earnings}")
      == refused("{option} has to be an integer (see --help)")
  })
}

test "fuel may be free, and the minimum earnings as low as 1" with scenarios {
  stdout = """
    Zone       Fare (Rp)  Wait (min)  Requests/h  Served/h  Unserved/h  Priced out/h
    Kota          10,000         4.0         300       240          60             0
    All zones                                300       240          60             0

    Zone   Waiting  On a ride  Riding in empty  Drivers
    Kota        25         48                0       73
    Fleet       25         48                0       73

    Driver earnings:   Rp 32,877 an hour, after Rp 0 of fuel
    Unserved demand:   60 of 300 requests an hour
    Short of drivers:  no zones

    """
  min_earnings = each("20000", "1")
  with_tool(() => {
    expect kota.run("--target-wait 4 --patience 8 --fuel 0 --min-earnings {min_earnings}")
      == CommandResult { stdout }
  })
}

test "lines of only spaces or tabs don't change the report" with scenarios {
  spaced = Setup {
    ..kota,
    zones: "  \n{zones_header}   \nKota,10000,0.5\n \t\n",
    trips: "{kota.trips}\n  ",
  }

  options = "--target-wait 4 --patience 8 --fuel 0 --min-earnings 20000"
  with_tool(() => {
    plain = kota.run(options)
    expect plain.exit_code == 0
    expect spaced.run(options) == plain
  })
}

test "a short row after a line of spaces is refused, on its own line" with scenarios {
  zones = zones_header + "Kota,10000,0.5\n   \n  Depok\n"
  with_tool(() => {
    expect Setup { ..kota, zones }.run()
      == refused("zones: a row has a different number of cells than the header, on line 4")
  })
}

type Thousands = Int where 1_000 <= it <= 999_999_999

// The options come from --help, so this covers any that's added later with RP as its value.
test "rupiah with a thousands mark are refused, wherever they're given" (amount: Thousands)
    with scenarios {
  mark = each(".", ",", " ", "'", "_")
  marked = each(amount, amount / 1_000 * 1_000).with_commas().replace(",", mark)
  with_tool(() => {
    help = run_command("--help").stdout
    options = help.lines().filter(line => line.contains(" RP ")).map(line => line.trim().cut(' ').0)
    expect options.size >= 5
    for option in options {
      expect commute.run("{option} \"{marked}\"")
        == refused("{option} has to be an integer (see --help)")
    }

    for cell in [marked, "\"{marked}\""] {
      result = Setup { ..kota, zones: "{zones_header}Kota,{cell},0" }.run()
      expect result.exit_code == 2 and result.stdout == ""
      expect result.stderr.starts_with("fares: zones: ") and result.stderr.ends_with("on line 2\n")
    }
  })
}

test "a base fare of 22,000.00 is refused, and one of 1000 isn't" with scenarios {
  zones =
    "zone,base_fare,price_sensitivity,notes\nTangerang,1000,1.2,promotion\nBekasi,22,000.00,1.1\n"
  with_tool(() => {
    expect Setup { ..towns, zones }.run()
      == refused("zones: base_fare: must be 1000 or more, with no thousands mark, on line 3")
  })
}

test "a held fare of 22,000.00 is refused, even if Rp 22 is allowed" with scenarios {
  held = "zone,fare,notes\nBekasi,22,000.00\nTangerang,22000,as today\n"
  with_tool(() => {
    expect towns.run_holding(held, "--floor 1 --step 1")
      == refused("held: fare: must be 1000 or more, with no thousands mark, on line 2")
  })
}

test "a second --hold is refused" with scenarios {
  with_tool(() => {
    write_file("east", "zone,fare\nBekasi,20000\n")
    write_file("west", "zone,fare\nTangerang,21000\n")
    expect towns.run("--hold east --hold west")
      == refused("--hold can only be given once (see --help)")
  })
}

test "a file that's named --hold isn't a second use of the option" with scenarios {
  with_tool(() => {
    write_file("--hold", commute.zones)
    write_file("empty", "")
    expect run_command("{commute.options} --hold empty -- --hold trips").exit_code == 0
  })
}

// The options come from --help, so this covers any that's added later.
test "no option drops a file that it's given, and the others take their last value" with scenarios {
  options = "zones trips {commute.options} --pickup 2 --min-earnings 1000 --commission 10"
  joiner = each(" ", "=")
  with_tool(() => {
    write_file("empty", "")
    once = run_command(options)
    expect once.exit_code == 0

    help = run_command("--help").stdout.lines().filter(line => line.starts_with("  --"))
    expect help.size >= 12
    for line in help {
      (option, some(value)) = line.trim().cut_text("  ").0.cut(' ') else continue
      if value == "FILE" {
        expect run_command("{option}{joiner}empty {options} {option} empty")
          == refused("{option} can only be given once (see --help)")
      } else {
        expect run_command("{option}{joiner}7 {options}") == once
      }
    }
  })
}

test "the pickup adds to the wait, and keeps drivers busy" with scenarios {
  // 25 drivers make the search 2 minutes, and 4 rides a minute of 5 + 10 minutes take 60 more.
  stdout = """
    Zone       Fare (Rp)  Wait (min)  Requests/h  Served/h  Unserved/h  Priced out/h
    Kota          10,000         7.0         300       240          60             0
    All zones                                300       240          60             0

    Zone   Waiting  On a ride  Riding in empty  Drivers
    Kota        25         60                0       85
    Fleet       25         60                0       85

    Driver earnings:   Rp 24,000 an hour, after Rp 4,235 of fuel
    Unserved demand:   60 of 300 requests an hour
    Short of drivers:  no zones

    """
  with_tool(() => {
    expect kota.run("--fleet 85 --patience 8 --pickup 5") == CommandResult { stdout }
  })
}

test "an option that's left out has the default that README.md gives" with scenarios {
  (option, default, other) =
    each(("--pickup", "2", "2.1"), ("--patience", "15", "14"), ("--min-earnings", "1000", "1001"))
  fleet = if option == "--min-earnings" { "--fleet 5000" } else { "--fleet 73" }
  with_tool(() => {
    left_out = kota.run(fleet)
    expect left_out.exit_code == 0
    expect kota.run("{fleet} {option} {default}") == left_out
    expect kota.run("{fleet} {option} {other}").stdout != left_out.stdout
  })
}

test "a commission sends drivers offline who would take home less than the minimum" with scenarios {
  // 73 drivers share Rp 2,400,000 an hour, less Rp 600,000 of commission and Rp 288,000 of fuel.
  options = "--fleet 90 --patience 8 --min-earnings 20712"
  with_tool(() => {
    expect not kota.run(options).stdout.contains("Offline")
    printed = kota.run("{options} --commission 25").stdout
    expect printed.contains("\nOffline                                            17\n")
    expect printed.contains("Rp 20,712 an hour, after Rp 3,945 of fuel and Rp 8,219 of commission")
  })
}

test "even one offline driver has a row" with scenarios {
  // 73 drivers earn Rp 28,931.5 an hour, so any more than that go offline.
  with_tool(() => {
    result = kota.run("--fleet 74 --patience 8 --min-earnings 28932")
    expect result.stdout.split_text("\n\n").get(1) == """
      Zone     Waiting  On a ride  Riding in empty  Drivers
      Kota          25         48                0       73
      Offline                                             1
      Fleet         25         48                0       74
      """
  })
}

test "results that are too large to show print no numbers" with scenarios {
  with_tool(() => {
    expect Setup("Kota,10000,0", "Kota,Kota,1e17,10", commute.options).run("--fleet 1000000")
      == CommandResult {
        exit_code: 1,
        stderr: "fares: the results are too large to show. Is an input far too large or too small?\n",
      }
  })
}
