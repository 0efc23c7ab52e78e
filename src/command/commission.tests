// Taking off the platform's share of each fare, with --commission.
import server/scenarios { CommandResult, run_command }
import ../main { corridor, example, kota, refused, with_tool }

test "the earnings are after the commission, which is shown beside the fuel" with scenarios {
  stdout = """
    Zone       Fare (Rp)  Wait (min)  Requests/h  Served/h  Unserved/h  Priced out/h
    Sudirman      10,000         3.2         405       377          28             0
    Kemang        14,000         4.1         670       591          79             0
    Depok         25,000         4.9         921       775         146           139
    All zones                              1,996     1,743         253           139

    Zone      Waiting  On a ride  Riding in empty  Drivers
    Sudirman       81         87                0      168
    Kemang         30        192               44      266
    Depok          24        445              297      766
    Fleet         135        724              341    1,200

    Driver earnings:   Rp 20,940 an hour, after Rp 0 of fuel and Rp 5,235 of commission
    Unserved demand:   253 of 1,996 requests an hour
    Short of drivers:  no zones

    """
  with_tool(() => {
    expect corridor.run("--fleet 1200 --fuel 0 --commission 20") == CommandResult { stdout }
  })
}

test "the ceiling is on what the rider pays, commission and all" with scenarios {
  stdout = """
    Zone       Fare (Rp)  Wait (min)  Requests/h  Served/h  Unserved/h  Priced out/h
    Sudirman      10,000         3.3         405       373          32             0
    Kemang        16,000         4.3         618       538          80            52
    Depok         28,000        17.4         813       402         411           247  short of drivers
    All zones                              1,836     1,313         523           299

    Zone      Waiting  On a ride  Riding in empty  Drivers
    Sudirman       60         86                0      146
    Kemang         24        175               60      259
    Depok           1        231              143      375
    Fleet          85        492              203      780

    Driver earnings:   Rp 27,829 an hour, after Rp 0 of fuel and Rp 2,420 of commission
    Unserved demand:   523 of 1,836 requests an hour
    Short of drivers:  Depok

    """
  with_tool(() => {
    expect corridor.run("--fleet 780 --fuel 0 --ceiling 28000 --commission 8")
      == CommandResult { stdout }
  })
}

test "today has the same commission, and held fares and fares paid include it" with scenarios {
  stdout = """
    Zone       Fare (Rp)  Wait (min)  Requests/h  Served/h  Unserved/h  Priced out/h
    Sudirman      12,000         3.0         370       348          22             0  held
    Kemang        14,000         3.7         670       603          67             0  held
    Depok         24,000         4.8         963       814         149            97  held
    All zones                              2,003     1,765         238            97

    Zone      Waiting  On a ride  Riding in empty  Drivers
    Sudirman      108         80                0      188
    Kemang         44        196               45      285
    Depok          26        467              314      807
    Fleet         178        743              359    1,280

    Driver earnings:   Rp 21,352 an hour, after Rp 0 of fuel and Rp 3,768 of commission
    Unserved demand:   238 of 2,003 requests an hour
    Short of drivers:  no zones

    Zone       Fare today  Change  Wait today  Served today  Change  Drivers today  Change
    Sudirman       12,000       0         3.0           349      -1            199     -11
    Kemang         14,000       0         3.4           615     -12            316     -31
    Depok          22,000  +2,000         7.2           790     +24            765     +42
    All zones                                         1,754     +11          1,280       0

    Earnings today:         Rp 20,042 an hour (change +1,310)
    Fares paid today:       Rp 30,178,000 an hour (change +1,976,000)
    Unserved today:         346 of 2,100 requests an hour (change -108)
    Over the target today:  Depok

    """
  with_tool(() => {
    held = "zone,fare\nSudirman,12000\nKemang,14000\nDepok,24000\n"
    expect corridor.run_holding(held, "--fleet 1280 --fuel 0 --commission 15 --compare")
      == CommandResult { stdout }
  })
}

test "a commission of 0 is the same as none" with scenarios {
  stdout = """
    Zone       Fare (Rp)  Wait (min)  Requests/h  Served/h  Unserved/h  Priced out/h
    Sudirman      10,000         3.0         405       381          24             0
    Kemang        14,000         3.8         670       599          71             0
    Depok         25,000         4.7         921       785         136           139
    All zones                              1,996     1,765         231           139

    Zone      Waiting  On a ride  Riding in empty  Drivers
    Sudirman      105         88                0      193
    Kemang         38        195               44      277
    Depok          29        450              301      780
    Fleet         172        733              345    1,250

    Driver earnings:   Rp 20,262 an hour, after Rp 5,177 of fuel
    Unserved demand:   231 of 1,996 requests an hour
    Short of drivers:  no zones

    """
  option = each("--commission 0", "")
  with_tool(() => { expect corridor.run(option) == CommandResult { stdout } })
}

test "no commission is shown if the whole fleet is offline" with scenarios {
  stdout = """
    Zone       Fare (Rp)  Wait (min)  Requests/h  Served/h  Unserved/h  Priced out/h
    Sudirman      35,000  no drivers         217         0         217           153  short of drivers
    Kemang        35,000  no drivers         387         0         387           283  short of drivers
    Depok         35,000  no drivers         636         0         636           424  short of drivers
    All zones                              1,240         0       1,240           860

    Zone      Waiting  On a ride  Riding in empty  Drivers
    Sudirman        0          0                0        0
    Kemang          0          0                0        0
    Depok           0          0                0        0
    Offline                                          1,250
    Fleet           0          0                0    1,250

    Driver earnings:   none, since the whole fleet is offline
    Unserved demand:   1,240 of 1,240 requests an hour
    Short of drivers:  Sudirman, Kemang, Depok

    """
  with_tool(() => {
    expect corridor.run("--fuel 0 --min-earnings 500000 --commission 20")
      == CommandResult { stdout }
  })
}

// A driver who keeps half of each fare chooses as one would who kept it all, but whose fuel and
// least earnings were twice as high.
test "a commission moves fares and drivers as dearer fuel and a higher minimum would"
    with scenarios {
  (percent, times) = each((50, 2), (75, 4), (90, 10))
  (fuel, least) = each((1_500, 1), (0, 9_000), (900, 2_100))
  with_tool(() => {
    charged = example.run("--fuel {fuel} --min-earnings {least} --commission {percent}")
    dearer = example.run("--fuel {times * fuel} --min-earnings {times * least}")
    expect charged.exit_code == 0 and dearer.exit_code == 0
    expect charged.stdout.cut_text("Driver earnings:").0
      == dearer.stdout.cut_text("Driver earnings:").0
  })
}

test "a commission sends drivers offline who would take home less than the minimum" with scenarios {
  // 73 drivers share Rp 2,400,000 an hour, less Rp 600,000 of commission and Rp 288,000 of fuel.
  options = "--fleet 90 --patience 8 --min-earnings 20712"
  with_tool(() => {
    expect not kota.run(options).stdout.contains("Offline")
    printed = kota.run("{options} --commission 25").stdout
    expect printed.contains("\nOffline                                            17\n")
    expect printed.contains("Rp 20,712 an hour, after Rp 3,945 of fuel and Rp 8,219 of commission")
  })
}

test "a commission has to be a whole number from 0 to 99" with scenarios {
  (percent, problem) = each(
    ("100", "--commission: must be from 0 to 99"),
    ("-1", "--commission: must be from 0 to 99"),
    ("12.5", "--commission has to be an integer"),
    ("20.0", "--commission has to be an integer"),
    ("20%", "--commission has to be an integer"),
    ("", "--commission has to be an integer"),
  )
  with_tool(() => {
    expect corridor.run("--commission \"{percent}\"") == refused("{problem} (see --help)")
  })
}

test "--help gives the commission and its default" with scenarios {
  with_tool(() => {
    line = run_command("--help").stdout.lines().first_where(line => line.contains("--commission"))
    expect line is some(found)
      and found.starts_with("  --commission PERCENT ")
      and found.ends_with("(0 by default)")
  })
}
