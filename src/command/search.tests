// The fares that the search ends on, in cities that need each of its stages.
import server/scenarios { CommandResult }
import ../main { Setup, towns, with_tool, zones_header }

test "a zone that the lowest fare would serve isn't called short" with scenarios {
  zone_rows = "Gambir,18000,1.3; Menteng,19000,2.0; Pulogadung,15000,0.8; Serpong,17000,1.2"
  trip_rows = """
    Gambir,Gambir,1320,11; Gambir,Menteng,342,12
    Gambir,Pulogadung,48,29; Gambir,Serpong,23,36
    Menteng,Gambir,0,9; Menteng,Menteng,24,11
    Menteng,Pulogadung,1,31; Menteng,Serpong,1,35
    Pulogadung,Gambir,741,30; Pulogadung,Menteng,677,27
    Pulogadung,Pulogadung,0,11; Pulogadung,Serpong,66,42
    Serpong,Gambir,1000,34; Serpong,Menteng,995,29
    Serpong,Pulogadung,0,47; Serpong,Serpong,0,11
    """
  options = "--fleet 5800 --fuel 6000 --floor 10000 --ceiling 60000 --step 500 --target-wait 4"
    + " --pickup 2 --patience 30 --min-earnings 15000"
  stdout = """
    Zone        Fare (Rp)  Wait (min)  Requests/h  Served/h  Unserved/h  Priced out/h
    Gambir         10,000         2.4       3,721     3,684          37             0
    Menteng        10,000         3.9          94        88           6             0
    Pulogadung     21,500         3.7       1,113     1,055          58           371
    Serpong        24,000         4.0       1,319     1,237          82           676
    All zones                               6,247     6,064         183         1,047

    Zone        Waiting  On a ride  Riding in empty  Drivers
    Gambir        1,323        861                0    2,184
    Menteng          34         21                0       55
    Pulogadung       45        548              481    1,074
    Serpong          31        691              664    1,386
    Offline                                            1,101
    Fleet         1,433      2,121            1,145    5,800

    Driver earnings:   Rp 15,000 an hour, after Rp 4,171 of fuel
    Unserved demand:   183 of 6,247 requests an hour
    Short of drivers:  no zones

    """
  with_tool(() => {
    expect Setup(zone_rows, trip_rows, options).run() == CommandResult { stdout }
  })
}

test "a zone that many fares would serve gets the lowest of them" with scenarios {
  zone_rows = "Ancol,9000,2.3; Bogor,12000,2.5"
  trip_rows = """
    Ancol,Ancol,12.7,13; Ancol,Bogor,5.7,50
    Bogor,Ancol,159.9,50; Bogor,Bogor,0,13
    """
  options = "--fleet 161 --fuel 3000 --floor 8000 --ceiling 40000 --step 500 --target-wait 9.6"
    + " --pickup 2 --patience 30 --min-earnings 15000"
  stdout = """
    Zone       Fare (Rp)  Wait (min)  Requests/h  Served/h  Unserved/h  Priced out/h
    Ancol          8,000         7.2          24        21           3             0
    Bogor         36,000         9.6          10         8           2           150
    All zones                                 34        29           5           150

    Zone     Waiting  On a ride  Riding in empty  Drivers
    Ancol          7          9                0       16
    Bogor          3          7                1       11
    Offline                                           134
    Fleet         10         16                1      161

    Driver earnings:   Rp 15,000 an hour, after Rp 1,958 of fuel
    Unserved demand:   5 of 34 requests an hour
    Short of drivers:  no zones

    """
  with_tool(() => {
    expect Setup(zone_rows, trip_rows, options).run() == CommandResult { stdout }
  })
}

test "one short zone gets a lower fare, and one that no fare serves stays at the ceiling"
    with scenarios {
  zone_rows = """
    Cawang,20000,1.9; Depok,21000,1.6; Kemang,18000,1.7; Pluit,20000,1.4; Tangerang,10000,1.8
    """
  trip_rows = """
    Cawang,Cawang,25,10; Cawang,Depok,1,28; Cawang,Kemang,1,28
    Cawang,Pluit,0,22; Cawang,Tangerang,2,22
    Depok,Cawang,311,33; Depok,Depok,0,12; Depok,Kemang,82,28
    Depok,Pluit,171,20; Depok,Tangerang,94,36
    Kemang,Cawang,13,26; Kemang,Depok,2,30; Kemang,Kemang,16,10
    Kemang,Pluit,7,15; Kemang,Tangerang,0,48
    Pluit,Cawang,162,23; Pluit,Depok,32,22; Pluit,Kemang,42,18
    Pluit,Pluit,257,11; Pluit,Tangerang,34,35
    Tangerang,Cawang,0,23; Tangerang,Depok,52,35; Tangerang,Kemang,40,45
    Tangerang,Pluit,0,39; Tangerang,Tangerang,0,12
    """
  options = "--fleet 1188 --fuel 9000 --floor 9250 --ceiling 60000 --step 1000 --target-wait 5"
    + " --pickup 2 --patience 5 --min-earnings 20000"
  stdout = """
    Zone       Fare (Rp)  Wait (min)  Requests/h  Served/h  Unserved/h  Priced out/h
    Cawang        10,000         4.9         108        69          39             0
    Depok         28,000         4.3         415       286         129           243
    Kemang        19,000         5.0          35        22          13             3
    Pluit         15,000         4.1         788       558         230             0
    Tangerang     60,000         7.7           4         2           2            88  short of drivers
    All zones                              1,350       937         413           334

    Zone       Waiting  On a ride  Riding in empty  Drivers
    Cawang          12         17                0       29
    Depok           28        150              125      303
    Kemang          11          7                0       18
    Pluit           28        181               68      277
    Tangerang        5          1                0        6
    Offline                                             555
    Fleet           84        356              193    1,188

    Driver earnings:   Rp 20,000 an hour, after Rp 7,796 of fuel
    Unserved demand:   413 of 1,350 requests an hour
    Short of drivers:  Tangerang

    """
  with_tool(() => {
    expect Setup(zone_rows, trip_rows, options).run() == CommandResult { stdout }
  })
}

test "two short zones both get lower fares" with scenarios {
  zone_rows = "Bekasi,20000,1.4; Cawang,19000,1.1; Grogol,13000,1.8; Tebet,13000,1.9"
  trip_rows = """
    Bekasi,Bekasi,0,10; Bekasi,Cawang,0,27; Bekasi,Grogol,569,25; Bekasi,Tebet,277,33
    Cawang,Bekasi,32,30; Cawang,Cawang,49,9; Cawang,Grogol,7,42; Cawang,Tebet,8,27
    Grogol,Bekasi,22,26; Grogol,Cawang,0,40; Grogol,Grogol,0,11; Grogol,Tebet,3,41
    Tebet,Bekasi,5,33; Tebet,Cawang,1,24; Tebet,Grogol,1,49; Tebet,Tebet,8,8
    """
  options = "--fleet 707 --fuel 6000 --floor 10000 --ceiling 35000 --step 1000 --target-wait 6.5"
    + " --pickup 2 --patience 15 --min-earnings 25000"
  stdout = """
    Zone       Fare (Rp)  Wait (min)  Requests/h  Served/h  Unserved/h  Priced out/h
    Bekasi        31,000         4.5         458       394          64           388
    Cawang        13,000         5.3         146       119          27             0
    Grogol        10,000         6.0          40        32           8             0
    Tebet         10,000         6.0          25        20           5             0
    All zones                                669       565         104           388

    Zone     Waiting  On a ride  Riding in empty  Drivers
    Bekasi        17        194              148      359
    Cawang         7         44               23       74
    Grogol         7         16                0       23
    Tebet          4          8                0       12
    Offline                                           239
    Fleet         35        262              171      707

    Driver earnings:   Rp 25,000 an hour, after Rp 5,536 of fuel
    Unserved demand:   104 of 669 requests an hour
    Short of drivers:  no zones

    """
  with_tool(() => {
    expect Setup(zone_rows, trip_rows, options).run() == CommandResult { stdout }
  })
}

test "a zone stays short if its lower fare would make another zone miss" with scenarios {
  zone_rows = "Cikini,19000,1.9; Kemang,21000,2.1; Senen,11000,1.8"
  trip_rows = """
    Cikini,Cikini,23,6; Cikini,Kemang,2,18; Cikini,Senen,1,28
    Kemang,Cikini,11,19; Kemang,Kemang,21,11; Kemang,Senen,2,26
    Senen,Cikini,50,26; Senen,Kemang,0,28; Senen,Senen,89,8
    """
  options = "--fleet 100 --fuel 0 --floor 10000 --ceiling 45000 --step 500 --target-wait 4.2"
    + " --pickup 3 --patience 5 --min-earnings 1000"
  stdout = """
    Zone       Fare (Rp)  Wait (min)  Requests/h  Served/h  Unserved/h  Priced out/h
    Cikini        45,000         4.7           5         4           1            21  short of drivers
    Kemang        45,000         6.0           7         4           3            27  short of drivers
    Senen         16,000         4.2          71        57          14            68
    All zones                                 83        65          18           116

    Zone    Waiting  On a ride  Riding in empty  Drivers
    Cikini       13          1                0       14
    Kemang       13          1                1       15
    Senen        45         17                9       71
    Fleet        71         19               10      100

    Driver earnings:   Rp 12,787 an hour, after Rp 0 of fuel
    Unserved demand:   18 of 83 requests an hour
    Short of drivers:  Cikini, Kemang

    """
  with_tool(() => {
    expect Setup(zone_rows, trip_rows, options).run() == CommandResult { stdout }
  })
}

test "fares that can't come down one at a time are brought down together" with scenarios {
  // Trimmed by itself, Bekasi's fare stops at Rp 16,970. This ordinary city also takes over 1,000
  // tries, so it gets no report if the search gives up too soon.
  zone_rows = "Ancol,23000,1.0; Bekasi,23000,0.8; Cawang,16000,0.3; Depok,14000,0.4"
  trip_rows = """
    Ancol,Ancol,24,11; Ancol,Bekasi,1,28; Ancol,Cawang,1,33; Ancol,Depok,2,22
    Bekasi,Ancol,105,29; Bekasi,Bekasi,0,9; Bekasi,Cawang,14,34; Bekasi,Depok,28,38
    Cawang,Ancol,457,34; Cawang,Bekasi,100,39; Cawang,Cawang,0,7; Cawang,Depok,133,41
    Depok,Ancol,625,21; Depok,Bekasi,72,42; Depok,Cawang,36,47; Depok,Depok,1265,7
    """
  options = "--fleet 2022 --fuel 4000 --floor 9250 --ceiling 45000 --step 10 --target-wait 8"
    + " --pickup 2 --patience 15 --min-earnings 15000"
  stdout = """
    Zone       Fare (Rp)  Wait (min)  Requests/h  Served/h  Unserved/h  Priced out/h
    Ancol          9,250         4.4          70        60          10             0
    Bekasi        15,080         7.4         206       152          54             0
    Cawang        20,250         8.0         643       460         183            47
    Depok          9,250         2.4       2,358     2,301          57             0
    All zones                              3,277     2,973         304            47

    Zone     Waiting  On a ride  Riding in empty  Drivers
    Ancol         22         15                0       37
    Bekasi         3         84                0       87
    Cawang         1        292              221      514
    Depok        346        589              265    1,200
    Offline                                           184
    Fleet        372        980              486    2,022

    Driver earnings:   Rp 15,000 an hour, after Rp 3,189 of fuel
    Unserved demand:   304 of 3,277 requests an hour
    Short of drivers:  no zones

    """
  with_tool(() => {
    expect Setup(zone_rows, trip_rows, options).run() == CommandResult { stdout }
  })
}

test "fares aren't brought down together if that would make a zone short" with scenarios {
  // At Rp 16,000 in Depok, Bogor would wait 13.7 minutes.
  zone_rows = "Bogor,20000,1.6; Depok,12000,1.0"
  trip_rows = """
    Bogor,Bogor,0,8; Bogor,Depok,706,46
    Depok,Bogor,319,41; Depok,Depok,271,8
    """
  options = "--fleet 817 --fuel 6000 --floor 8000 --ceiling 35000 --step 100 --target-wait 10"
    + " --pickup 2 --patience 15 --min-earnings 25000 --commission 20"
  stdout = """
    Zone       Fare (Rp)  Wait (min)  Requests/h  Served/h  Unserved/h  Priced out/h
    Bogor         35,000         9.8         288       190          98           418
    Depok         16,400         5.5         432       352          80           158
    All zones                                720       542         178           576

    Zone     Waiting  On a ride  Riding in empty  Drivers
    Bogor          1        152                0      153
    Depok          5        164                0      169
    Offline                                           495
    Fleet          6        316                0      817

    Driver earnings:   Rp 25,000 an hour, after Rp 5,878 of fuel and Rp 7,720 of commission
    Unserved demand:   178 of 720 requests an hour
    Short of drivers:  no zones

    """
  with_tool(() => {
    expect Setup(zone_rows, trip_rows, options).run() == CommandResult { stdout }
  })
}

test "fares that could all be far lower come down together" with scenarios {
  // With Rp 23,000, 35,500, 38,500 and 16,000, no fare can come down by itself.
  zone_rows = "Bintaro,22000,1; Cawang,12000,0.5; Depok,29000,1; Menteng,29000,1.5"
  trip_rows = """
    Bintaro,Bintaro,27,9; Bintaro,Cawang,19,48; Bintaro,Depok,1,45; Bintaro,Menteng,218,24
    Cawang,Bintaro,249,47; Cawang,Cawang,51,12; Cawang,Depok,56,64; Cawang,Menteng,223,32
    Depok,Bintaro,91,36; Depok,Cawang,83,59; Depok,Depok,45,7; Depok,Menteng,14,49
    Menteng,Bintaro,8,23; Menteng,Cawang,50,34; Menteng,Depok,17,53; Menteng,Menteng,84,6
    """
  options = "--fleet 740 --fuel 15000 --floor 8000 --ceiling 60000 --step 500 --target-wait 15"
    + " --pickup 2 --patience 15 --min-earnings 10000 --commission 25"
  stdout = """
    Zone       Fare (Rp)  Wait (min)  Requests/h  Served/h  Unserved/h  Priced out/h
    Bintaro       14,500        12.9         402       233         169             0
    Cawang        28,500         6.1         376       296          80           203
    Depok         31,000        13.3         218       125          93            15
    Menteng        9,000         7.8         920       665         255             0
    All zones                              1,916     1,319         597           218

    Zone     Waiting  On a ride  Riding in empty  Drivers
    Bintaro        1        102                0      103
    Cawang         9        206                0      215
    Depok          0         86                0       86
    Menteng        1        252                0      253
    Offline                                            83
    Fleet         11        646                0      740

    Driver earnings:   Rp 10,000 an hour, after Rp 14,746 of fuel and Rp 8,249 of commission
    Unserved demand:   597 of 1,916 requests an hour
    Short of drivers:  no zones

    """
  with_tool(() => {
    expect Setup(zone_rows, trip_rows, options).run() == CommandResult { stdout }
  })
}

test "fares come down together around a short zone, which stays at the ceiling" with scenarios {
  zone_rows = "Ancol,16000,1.3; Glodok,18000,1.7; Pluit,21000,1.3"
  trip_rows = """
    Ancol,Ancol,35,11; Ancol,Glodok,7,13; Ancol,Pluit,0,43
    Glodok,Ancol,13,13; Glodok,Glodok,27,11; Glodok,Pluit,0,50
    Pluit,Ancol,14,42; Pluit,Glodok,8,45; Pluit,Pluit,19,6
    """
  options = "--fleet 99 --fuel 15000 --floor 8000 --ceiling 100000 --step 1000 --target-wait 4"
    + " --pickup 2 --patience 15 --min-earnings 10000"
  stdout = """
    Zone       Fare (Rp)  Wait (min)  Requests/h  Served/h  Unserved/h  Priced out/h
    Ancol        100,000         4.1           4         3           1            38  short of drivers
    Glodok        23,000         4.0          26        23           3            14
    Pluit         25,000         4.0          33        29           4             8
    All zones                                 63        55           8            60

    Zone    Waiting  On a ride  Riding in empty  Drivers
    Ancol        28          1                0       29
    Glodok       31          5                0       36
    Pluit         9         14               11       34
    Fleet        68         20               11       99

    Driver earnings:   Rp 11,464 an hour, after Rp 4,678 of fuel
    Unserved demand:   8 of 63 requests an hour
    Short of drivers:  Ancol

    """
  with_tool(() => {
    expect Setup(zone_rows, trip_rows, options).run() == CommandResult { stdout }
  })
}

test "no zone is short where today's fares serve them all" with scenarios {
  // From the floor, Bekasi's fare climbs to Rp 100,000, and no lower one works by itself.
  zones = zones_header + "Bekasi,8000,1.6\nTangerang,8000,1.6"
  options = "--fleet 115 --fuel 3000 --floor 5000 --ceiling 100000 --step 500 --target-wait 4"
    + " --pickup 2 --patience 15 --min-earnings 1000 --commission 10 --compare"
  stdout = """
    Zone       Fare (Rp)  Wait (min)  Requests/h  Served/h  Unserved/h  Priced out/h
    Bekasi         7,000         4.0          68        60           8             0
    Tangerang      8,000         3.1         145       136           9             0
    All zones                                213       196          17             0

    Zone       Waiting  On a ride  Riding in empty  Drivers
    Bekasi          21         11                0       32
    Tangerang       60         23                0       83
    Fleet           81         34                0      115

    Driver earnings:   Rp 10,915 an hour, after Rp 878 of fuel and Rp 1,310 of commission
    Unserved demand:   17 of 213 requests an hour
    Short of drivers:  no zones

    Zone       Fare today  Change  Wait today  Served today  Change  Drivers today  Change
    Bekasi          8,000  -1,000         4.0            49     +11             30      +2
    Tangerang       8,000       0         3.1           136       0             85      -2
    All zones                                           185     +11            115       0

    Earnings today:         Rp 10,727 an hour (change +188)
    Fares paid today:       Rp 1,480,000 an hour (change +28,000)
    Unserved today:         15 of 200 requests an hour (change +2)
    Over the target today:  no zones

    """
  with_tool(() => {
    expect Setup { ..towns, zones, options }.run() == CommandResult { stdout }
  })
}

test "today's fares are tried on the step and under the ceiling, without --compare" with scenarios {
  zone_rows = "Cawang,17300,2.0; Kemang,27000,0.7; Pluit,18200,1.6"
  trip_rows = """
    Cawang,Cawang,1643,6; Cawang,Kemang,0,30; Cawang,Pluit,30,33
    Kemang,Cawang,289,32; Kemang,Kemang,489,7; Kemang,Pluit,34,40
    Pluit,Cawang,12,36; Pluit,Kemang,2,43; Pluit,Pluit,16,9
    """
  options = "--fleet 1305 --fuel 6000 --floor 10000 --ceiling 25000 --step 1000 --target-wait 15"
    + " --pickup 2 --patience 15 --min-earnings 20000 --commission 10"
  stdout = """
    Zone       Fare (Rp)  Wait (min)  Requests/h  Served/h  Unserved/h  Priced out/h
    Cawang        11,000         2.3       4,138     4,059          79             0
    Kemang        25,000        10.5         857       547         310             0
    Pluit         14,000        11.0          46        29          17             0
    All zones                              5,041     4,635         406             0

    Zone    Waiting  On a ride  Riding in empty  Drivers
    Cawang      416        574                0      990
    Kemang        1        176              125      302
    Pluit         1         12                0       13
    Fleet       418        762              125    1,305

    Driver earnings:   Rp 36,424 an hour, after Rp 4,078 of fuel and Rp 4,500 of commission
    Unserved demand:   406 of 5,041 requests an hour
    Short of drivers:  no zones

    """
  with_tool(() => {
    expect Setup(zone_rows, trip_rows, options).run() == CommandResult { stdout }
  })
}
