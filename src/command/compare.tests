// Comparing a report with today, with --compare.
import server/scenarios { CommandResult }
import ../main { Setup, corridor, example, example_held, kota, twins, with_tool, zones_header }

test "the example city's own fares are compared with today's" with scenarios {
  stdout = """
    Zone       Fare (Rp)  Wait (min)  Requests/h  Served/h  Unserved/h  Priced out/h
    Sudirman      12,000         2.7         670       642          28             0  held
    Kuningan      12,000         2.8         750       716          34             0  held
    Kota Tua      17,000         4.4         771       665         106           129  held
    Kemang        16,000         3.2       1,241     1,155          86           104  held
    Cawang        16,500         3.4       1,298     1,188         110           207  held
    Depok         30,000         3.9       1,276     1,137         139           519  held
    Bekasi        30,000        16.2       1,386       714         672           564  held, over the target
    Tangerang     35,000        93.8         450        63         387           300  held, short of drivers
    All zones                              7,842     6,280       1,562         1,823

    Zone       Waiting  On a ride  Riding in empty  Drivers
    Sudirman       229        161                0      390
    Kuningan       192        190                0      382
    Kota Tua        18        271               59      348
    Kemang          96        414              135      645
    Cawang          63        444              144      651
    Depok           58        744              489    1,291
    Bekasi           1        477              264      742
    Tangerang        0         51                0       51
    Fleet          657      2,752            1,091    4,500

    Driver earnings:   Rp 22,303 an hour, after Rp 5,123 of fuel
    Unserved demand:   1,562 of 7,842 requests an hour
    Short of drivers:  Tangerang
    Over the target:   Bekasi

    Zone       Fare today   Change  Wait today  Served today  Change  Drivers today  Change
    Sudirman       12,000        0         2.6           647      -5            530    -140
    Kuningan       12,000        0         2.6           725      -9            566    -184
    Kota Tua       14,000   +3,000         3.2           837    -172            528    -180
    Kemang         14,000   +2,000         2.7         1,286    -131            902    -257
    Cawang         14,000   +2,500         2.7         1,440    -252          1,021    -370
    Depok          22,000   +8,000        22.2           767    +370            813    +478
    Bekasi         22,000   +8,000       198.6           138    +576             92    +650
    Tangerang      22,000  +13,000       174.0            60      +3             48      +3
    All zones                                          5,900    +380          4,500       0

    Earnings today:         Rp 15,252 an hour (change +7,051)
    Fares paid today:       Rp 87,576,000 an hour (change +35,842,000)
    Unserved today:         3,765 of 9,665 requests an hour (change -2,203)
    Over the target today:  Depok, Bekasi, Tangerang

    """
  with_tool(() => {
    expect example.run_holding(example_held, "--compare") == CommandResult { stdout }
  })
}

test "today's fares may be off the step, under the floor or over the ceiling" with scenarios {
  zone_rows = "Tebet,9250,0.7; Monas,12000,0.5; Bekasi,31300,1.0"
  trip_rows = """
    Tebet,Tebet,240,10; Tebet,Monas,90,18; Tebet,Bekasi,20,34
    Monas,Tebet,0,16; Monas,Monas,0,9; Monas,Bekasi,0,40
    Bekasi,Tebet,310,38; Bekasi,Monas,150,44; Bekasi,Bekasi,120,13
    """
  options = "--fleet 900 --fuel 6000 --floor 10000 --ceiling 30000 --step 1000 --target-wait 5"
    + " --min-earnings 24000 --compare"
  stdout = """
    Zone       Fare (Rp)  Wait (min)  Requests/h  Served/h  Unserved/h  Priced out/h
    Tebet         10,000         4.9         331       278          53            19
    Monas         10,000   no riders           0         0           0             0
    Bekasi        30,000        42.6         605       163         442             0  short of drivers
    All zones                                936       441         495            19

    Zone     Waiting  On a ride  Riding in empty  Drivers
    Tebet         12         71                0       83
    Monas          0          0                0        0
    Bekasi         0         99               76      175
    Offline                                           642
    Fleet         12        170               76      900

    Driver earnings:   Rp 24,000 an hour, after Rp 5,719 of fuel
    Unserved demand:   495 of 936 requests an hour
    Short of drivers:  Bekasi

    Zone       Fare today  Change  Wait today  Served today  Change  Drivers today  Change
    Tebet           9,250    +750         4.8           295     -17             89      -6
    Monas          12,000  -2,000   no riders             0       0              0       0
    Bekasi         31,300  -1,300        37.2           174     -11            186     -11
    Offline                                                                    625     +17
    All zones                                           469     -28            900       0

    Earnings today:         Rp 24,000 an hour (change 0)
    Fares paid today:       Rp 8,174,950 an hour (change -504,950)
    Unserved today:         461 of 930 requests an hour (change +34)
    Over the target today:  Bekasi

    """
  with_tool(() => {
    expect Setup(zone_rows, trip_rows, options).run() == CommandResult { stdout }
  })
}

test "today's whole fleet may be offline" with scenarios {
  options = "--fleet 80 --fuel 9000 --floor 8000 --ceiling 30000 --step 1000 --target-wait 8"
    + " --min-earnings 15000 --compare"
  stdout = """
    Zone       Fare (Rp)  Wait (min)  Requests/h  Served/h  Unserved/h  Priced out/h
    Bogor         11,000         7.7         119        87          32            81
    All zones                                119        87          32            81

    Zone     Waiting  On a ride  Riding in empty  Drivers
    Bogor         13         31                0       44
    Offline                                            36
    Fleet         13         31                0       80

    Driver earnings:   Rp 15,000 an hour, after Rp 6,429 of fuel
    Unserved demand:   32 of 119 requests an hour
    Short of drivers:  no zones

    Zone       Fare today  Change  Wait today  Served today  Change  Drivers today  Change
    Bogor           3,000  +8,000  no drivers             0     +87              0     +44
    Offline                                                                     80     -44
    All zones                                             0     +87             80       0

    Earnings today:         none, since the whole fleet is offline
    Fares paid today:       Rp 0 an hour (change +957,000)
    Unserved today:         200 of 200 requests an hour (change -168)
    Over the target today:  Bogor

    """
  with_tool(() => {
    expect Setup("Bogor,3000,0.4", "Bogor,Bogor,200,20", options).run() == CommandResult { stdout }
  })
}

test "a held zone that's over the target and a free one that's short are both compared"
    with scenarios {
  options = "--fleet 700 --floor 9200 --ceiling 27900 --target-wait 4 --pickup 0 --commission 20"
  stdout = """
    Zone       Fare (Rp)  Wait (min)  Requests/h  Served/h  Unserved/h  Priced out/h
    Sudirman      10,000         1.1         405       380          25             0
    Kemang        13,000        25.1         700       262         438             0  held, over the target
    Depok         27,000        11.3         846       484         362           214  short of drivers
    All zones                              1,951     1,126         825           214

    Zone      Waiting  On a ride  Riding in empty  Drivers
    Sudirman       98         75                0      173
    Kemang          0         77                0       77
    Depok           2        261              187      450
    Fleet         100        413              187      700

    Driver earnings:   Rp 18,019 an hour, after Rp 5,145 of fuel and Rp 5,791 of commission
    Unserved demand:   825 of 1,951 requests an hour
    Short of drivers:  Depok
    Over the target:   Kemang

    Zone       Fare today  Change  Wait today  Served today  Change  Drivers today  Change
    Sudirman       12,000  -2,000         0.8           352     +28            247     -74
    Kemang         14,000  -1,000         1.1           625    -363            385    -308
    Depok          22,000  +5,000       143.2           101    +383             68    +382
    All zones                                         1,078     +48            700       0

    Earnings today:         Rp 13,768 an hour (change +4,251)
    Fares paid today:       Rp 15,196,000 an hour (change +5,078,000)
    Unserved today:         1,022 of 2,100 requests an hour (change -197)
    Over the target today:  Depok

    """
  with_tool(() => {
    expect corridor.run_holding("zone,fare\nKemang,13000\n", "{options} --compare")
      == CommandResult { stdout }
  })
}

test "no change in earnings is given if the report's whole fleet is offline" with scenarios {
  options = "--floor 500 --ceiling 20000 --target-wait 4 --patience 8 --compare"
  stdout = """
    Zone       Fare (Rp)  Wait (min)  Requests/h  Served/h  Unserved/h  Priced out/h
    Kota             500  no drivers         300         0         300             0  held, over the target
    All zones                                300         0         300             0

    Zone     Waiting  On a ride  Riding in empty  Drivers
    Kota           0          0                0        0
    Offline                                            73
    Fleet          0          0                0       73

    Driver earnings:   none, since the whole fleet is offline
    Unserved demand:   300 of 300 requests an hour
    Short of drivers:  no zones
    Over the target:   Kota

    Zone       Fare today  Change  Wait today  Served today  Change  Drivers today  Change
    Kota           10,000  -9,500         4.0           240    -240             73     -73
    Offline                                                                      0     +73
    All zones                                           240    -240             73       0

    Earnings today:         Rp 28,932 an hour
    Fares paid today:       Rp 2,400,000 an hour (change -2,400,000)
    Unserved today:         60 of 300 requests an hour (change +240)
    Over the target today:  no zones

    """
  with_tool(() => {
    expect kota.run_holding("zone,fare\nKota,500\n", options) == CommandResult { stdout }
  })
}

test "a city with no trips has its whole fleet offline, in the report and today" with scenarios {
  trips = twins.trips.replace(",300,", ",0,")
  stdout = """
    Zone       Fare (Rp)  Wait (min)  Requests/h  Served/h  Unserved/h  Priced out/h
    Tebet          8,500   no riders           0         0           0             0
    ancol          8,500   no riders           0         0           0             0
    All zones                                  0         0           0             0

    Zone     Waiting  On a ride  Riding in empty  Drivers
    Tebet          0          0                0        0
    ancol          0          0                0        0
    Offline                                           147
    Fleet          0          0                0      147

    Driver earnings:   none, since the whole fleet is offline
    Unserved demand:   0 of 0 requests an hour
    Short of drivers:  no zones

    Zone       Fare today  Change  Wait today  Served today  Change  Drivers today  Change
    Tebet          10,000  -1,500   no riders             0       0              0       0
    ancol          10,000  -1,500   no riders             0       0              0       0
    Offline                                                                    147       0
    All zones                                             0       0            147       0

    Earnings today:         none, since the whole fleet is offline
    Fares paid today:       Rp 0 an hour (change 0)
    Unserved today:         0 of 0 requests an hour (change 0)
    Over the target today:  no zones

    """
  with_tool(() => {
    expect Setup { ..twins, trips }.run("--floor 8200 --compare") == CommandResult { stdout }
  })
}

test "a comparison that can't be made is named as the cause, and there's no report" with scenarios {
  (minutes, cause) = each(
    ("1e15", "today's market couldn't be balanced"),
    ("10", "today's numbers or the changes are too large to show"),
  )
  zone_rows = "Depok,10000,0; Kota,1000000000000000000,0"
  trip_rows = "Depok,Depok,300,10; Depok,Kota,0,{minutes}; Kota,Depok,300,10; Kota,Kota,300,10"
  options = "--fleet 1000000 --fuel 6000 --floor 10000 --ceiling 10000 --step 500 --target-wait 5"
  setup = Setup(zone_rows, trip_rows, options)
  with_tool(() => {
    expect setup.run().exit_code == 0
    expect setup.run("--compare") == CommandResult {
      exit_code: 1,
      stderr: "fares: the comparison failed, since {cause}. Is an input far too large or too small?\n",
    }
  })
}

test "a huge base fare makes today's numbers too large to show" with scenarios {
  zones = zones_header + "Kota,100000000000000000,0\n"
  options = "--ceiling 20000 --target-wait 4 --patience 8 --compare"
  stderr = "fares: the comparison failed, since today's numbers or the changes are too large to"
    + " show. Is an input far too large or too small?\n"
  with_tool(() => {
    expect Setup { ..kota, zones }.run(options) == CommandResult { exit_code: 1, stderr }
  })
}
