// The zones' names settle the answer, and the order of the files' rows doesn't.
import random
import server/scenarios { CommandResult }
import ../main { Setup, file_rows, setup_of, twins, with_tool }
import ../samples { CitySize, Riders, drawn_case, twinned }

fn sorted_rows(rows: Str) -> Text { rows.replace("; ", "\n").lines().sorted().join("\n") }

test "a city gets the same fares whether or not its files are sorted" with scenarios {
  zone_rows = """
    Tebet,21000,0.5; Serpong,17000,0.5; Kemang,21000,0.9
    Depok,15000,0.8; Cawang,17000,1.5; Bekasi,16000,0.8
    """
  trip_rows = """
    Tebet,Tebet,24,11; Tebet,Serpong,0,37; Tebet,Kemang,1,32
    Tebet,Depok,1,34; Tebet,Cawang,0,30; Tebet,Bekasi,2,23
    Serpong,Tebet,0,42; Serpong,Serpong,18,10; Serpong,Kemang,5,26
    Serpong,Depok,1,59; Serpong,Cawang,2,57; Serpong,Bekasi,4,49
    Kemang,Tebet,0,32; Kemang,Serpong,2,27; Kemang,Kemang,23,10
    Kemang,Depok,1,62; Kemang,Cawang,3,33; Kemang,Bekasi,4,45
    Depok,Tebet,10,36; Depok,Serpong,0,67; Depok,Kemang,1,61
    Depok,Depok,14,10; Depok,Cawang,1,49; Depok,Bekasi,6,27
    Cawang,Tebet,0,29; Cawang,Serpong,2,49; Cawang,Kemang,6,36
    Cawang,Depok,4,44; Cawang,Cawang,65,7; Cawang,Bekasi,9,45
    Bekasi,Tebet,12,23; Bekasi,Serpong,1,42; Bekasi,Kemang,1,43
    Bekasi,Depok,2,21; Bekasi,Cawang,1,37; Bekasi,Bekasi,24,10
    """
  options = "--fleet 199 --fuel 0 --floor 10000 --ceiling 20000 --step 1000 --target-wait 6.5"
    + " --pickup 2 --patience 30 --min-earnings 25000"
  stdout = """
    Zone       Fare (Rp)  Wait (min)  Requests/h  Served/h  Unserved/h  Priced out/h
    Tebet         11,000         6.5          39        34           5             0
    Serpong       20,000         6.4          28        24           4             2
    Kemang        11,000         5.7          59        53           6             0
    Depok         19,000         6.1          26        23           3             6
    Cawang        11,000         5.4         165       149          16             0
    Bekasi        10,000         5.4          60        54           6             0
    All zones                                377       337          40             8

    Zone     Waiting  On a ride  Riding in empty  Drivers
    Tebet          6          9                0       15
    Serpong        5         10                1       16
    Kemang         7         19                0       26
    Depok          6         10                0       16
    Cawang         4         44               15       63
    Bekasi         9         17                0       26
    Offline                                            37
    Fleet         37        109               16      199

    Driver earnings:   Rp 25,000 an hour, after Rp 0 of fuel
    Unserved demand:   40 of 377 requests an hour
    Short of drivers:  no zones

    """
  sorted_stdout = """
    Zone       Fare (Rp)  Wait (min)  Requests/h  Served/h  Unserved/h  Priced out/h
    Bekasi        10,000         5.4          60        54           6             0
    Cawang        11,000         5.4         165       149          16             0
    Depok         19,000         6.1          26        23           3             6
    Kemang        11,000         5.7          59        53           6             0
    Serpong       20,000         6.4          28        24           4             2
    Tebet         11,000         6.5          39        34           5             0
    All zones                                377       337          40             8

    Zone     Waiting  On a ride  Riding in empty  Drivers
    Bekasi         9         17                0       26
    Cawang         4         44               15       63
    Depok          6         10                0       16
    Kemang         7         19                0       26
    Serpong        5         10                1       16
    Tebet          6          9                0       15
    Offline                                            37
    Fleet         37        109               16      199

    Driver earnings:   Rp 25,000 an hour, after Rp 0 of fuel
    Unserved demand:   40 of 377 requests an hour
    Short of drivers:  no zones

    """
  with_tool(() => {
    expect Setup(zone_rows, trip_rows, options).run() == CommandResult { stdout }
    expect Setup(sorted_rows(zone_rows), sorted_rows(trip_rows), options).run()
      == CommandResult { stdout: sorted_stdout }
  })
}

test "capitals make no difference to the order of names" with scenarios {
  zone_rows = "Depok,14000,1.3; Bogor,20000,0.4; cawang,15000,0.8; ancol,16000,1.2"
  trip_rows = """
    Depok,Depok,97,8; Depok,Bogor,10,46; Depok,cawang,22,13; Depok,ancol,71,28
    Bogor,Depok,138,43; Bogor,Bogor,0,7; Bogor,cawang,94,48; Bogor,ancol,1244,28
    cawang,Depok,4,16; cawang,Bogor,1,52; cawang,cawang,14,9; cawang,ancol,13,29
    ancol,Depok,17,33; ancol,Bogor,31,26; ancol,cawang,14,34; ancol,ancol,688,8
    """
  options = "--fleet 854 --fuel 6000 --floor 10000 --ceiling 30000 --step 500 --target-wait 5"
    + " --pickup 2 --patience 15 --min-earnings 1000"
  stdout = """
    Zone       Fare (Rp)  Wait (min)  Requests/h  Served/h  Unserved/h  Priced out/h
    Depok         14,000         3.2         200       186          14             0
    Bogor         30,000        61.6       1,255       252       1,003           221  short of drivers
    cawang        10,000         4.8          44        37           7             0
    ancol         10,000         2.6       1,318     1,274          44             0
    All zones                              2,817     1,749       1,068           221

    Zone    Waiting  On a ride  Riding in empty  Drivers
    Depok        49         61               10      120
    Bogor         0        138               82      220
    cawang       11         13                0       24
    ancol       240        250                0      490
    Fleet       300        462               92      854

    Driver earnings:   Rp 23,378 an hour, after Rp 3,896 of fuel
    Unserved demand:   1,068 of 2,817 requests an hour
    Short of drivers:  Bogor

    """
  with_tool(() => {
    expect Setup(zone_rows, trip_rows, options).run() == CommandResult { stdout }
  })
}

test "four zones out of order get the answer for the order of their names" with scenarios {
  zone_rows = "Tebet,17000,0.7; Pluit,15000,0.2; Kota Tua,22000,0.6; Grogol,22000,1.2"
  trip_rows = """
    Tebet,Tebet,0,8; Tebet,Pluit,126,41; Tebet,Kota Tua,476,26; Tebet,Grogol,194,35
    Pluit,Tebet,7,43; Pluit,Pluit,9,6; Pluit,Kota Tua,0,43; Pluit,Grogol,2,19
    Kota Tua,Tebet,0,29; Kota Tua,Pluit,68,46; Kota Tua,Kota Tua,2006,7; Kota Tua,Grogol,89,44
    Grogol,Tebet,274,39; Grogol,Pluit,59,20; Grogol,Kota Tua,47,44; Grogol,Grogol,377,6
    """
  options = "--fleet 2391 --fuel 6000 --floor 10000 --ceiling 25000 --step 500 --target-wait 5"
    + " --pickup 2 --patience 15 --min-earnings 1000"
  stdout = """
    Zone       Fare (Rp)  Wait (min)  Requests/h  Served/h  Unserved/h  Priced out/h
    Tebet         24,500         4.1         616       544          72           180
    Pluit         14,000         5.0          18        15           3             0
    Kota Tua      10,000         2.3       3,471     3,416          55             0
    Grogol        14,000         5.0       1,302     1,086         216             0
    All zones                              5,407     5,061         346           180

    Zone      Waiting  On a ride  Riding in empty  Drivers
    Tebet          16        295               70      381
    Pluit           4          6                0       10
    Kota Tua      818        669                0    1,487
    Grogol          4        423               86      513
    Fleet         842      1,393              156    2,391

    Driver earnings:   Rp 22,416 an hour, after Rp 3,887 of fuel
    Unserved demand:   346 of 5,407 requests an hour
    Short of drivers:  no zones

    """
  with_tool(() => {
    expect Setup(zone_rows, trip_rows, options).run() == CommandResult { stdout }
  })
}

test "the driver who's left over goes to the earlier name, and not to the earlier row"
    with scenarios {
  stdout = """
    Zone       Fare (Rp)  Wait (min)  Requests/h  Served/h  Unserved/h  Priced out/h
    Tebet         10,000         4.0         300       240          60             0
    ancol         10,000         4.0         300       240          60             0
    All zones                                600       480         120             0

    Zone   Waiting  On a ride  Riding in empty  Drivers
    Tebet       25         48                0       73
    ancol       26         48                0       74
    Fleet       51         96                0      147

    Driver earnings:   Rp 28,782 an hour, after Rp 3,925 of fuel
    Unserved demand:   120 of 600 requests an hour
    Short of drivers:  no zones

    """
  with_tool(() => {
    expect twins.run("--fleet 20 --fleet 147") == CommandResult { stdout }
  })
}

// What a report looks like with its zones in another order, and nothing else changed.
fn rearranged(output: Str, order: [Int]) -> Text {
  lines = output.lines()
  var moved = lines.map(line => "{line}")
  for header, line in lines {
    if not line.starts_with("Zone  ") { continue }
    for at, zone in order { moved[header + 1 + at] = lines[header + 1 + zone] }
  }

  short = order.filter(zone => lines[1 + zone].ends_with("short of drivers"))
  if not short.is_empty() {
    names = short.map(zone => lines[1 + zone].cut_text("  ").0)
    moved[lines.size - 1] = "Short of drivers:  {names.join(", ")}"
  }

  moved.join("\n") + "\n"
}

test "reordering the rows of the files changes only the order in which zones are printed" (
  seed: Int,
  size: CitySize<1, 3>,
) with scenarios {
  case = twinned(drawn_case(:plausible, seed, size).with_riders(each(Riders.all), seed))
  options = "--fleet {case.conditions.fleet} --fuel 6000 --floor 8000 --ceiling 20000 --step 500"
    + " --target-wait 5"
  (zone_rows, trip_rows) = file_rows(case.city)
  var rng = random.new(seed)
  order = rng.sample(List.filled_by(zone_rows.size, at => at), zone_rows.size)
  shuffled_zones = order.map(zone => zone_rows[zone]).join("\n")
  shuffled_trips = rng.sample(trip_rows, trip_rows.size).join("\n")
  with_tool(() => {
    first = setup_of(case.city, options).run()
    expect first.exit_code == 0
    expect Setup(shuffled_zones, shuffled_trips, options).run()
      == CommandResult { stdout: rearranged(first.stdout, order) }
  })
}
