// Holding zones at fares of your own, with --hold.
import server/scenarios { CommandResult, run_command, write_file }
import ../main { Setup, commute, corridor, refused, towns, twins, with_tool }

test "a zone is held at its fare, and one whose fare is blank is free" with scenarios {
  stdout = """
    Zone       Fare (Rp)  Wait (min)  Requests/h  Served/h  Unserved/h  Priced out/h
    Sudirman      10,000         3.1         405       379          26             0
    Kemang        20,000         3.0         541       510          31           129  held
    Depok         27,000         4.5         846       727         119           214
    All zones                              1,792     1,616         176           343

    Zone      Waiting  On a ride  Riding in empty  Drivers
    Sudirman       90         87                0      177
    Kemang        147        166               31      344
    Depok          32        417              280      729
    Fleet         269        670              311    1,250

    Driver earnings:   Rp 22,171 an hour, after Rp 4,713 of fuel
    Unserved demand:   176 of 1,792 requests an hour
    Short of drivers:  no zones

    """
  with_tool(() => {
    expect corridor.run_holding(
      "Fare,note,Zone\n,let it float,Depok\n  \n20000,promised until June, KEMANG \n"
    ) == CommandResult { stdout }
  })
}

test "a held zone that misses the target is over it, and isn't short" with scenarios {
  stdout = """
    Zone       Fare (Rp)  Wait (min)  Requests/h  Served/h  Unserved/h  Priced out/h
    Sudirman      10,000         2.9         405       383          22             0
    Kemang        12,000         4.5         735       630         105             0
    Depok         22,000         7.4       1,060       783         277             0  held, over the target
    All zones                              2,200     1,796         404             0

    Zone      Waiting  On a ride  Riding in empty  Drivers
    Sudirman      131         88                0      219
    Kemang         19        205               51      275
    Depok           7        450              299      756
    Fleet         157        743              350    1,250

    Driver earnings:   Rp 17,650 an hour, after Rp 5,247 of fuel
    Unserved demand:   404 of 2,200 requests an hour
    Short of drivers:  no zones
    Over the target:   Depok

    """
  with_tool(() => {
    expect corridor.run_holding("zone,fare\nDepok,22000\n") == CommandResult { stdout }
  })
}

test "a zone that's held at the highest fare is short, though a lower one would serve it"
    with scenarios {
  zone_rows = "Ancol,9000,2.3; Bogor,12000,2.5"
  trip_rows = "Ancol,Ancol,12.7,13; Ancol,Bogor,5.7,50; Bogor,Ancol,159.9,50; Bogor,Bogor,0,13"
  options = "--fleet 161 --fuel 3000 --floor 8000 --ceiling 40300 --step 500 --target-wait 9.6"
    + " --patience 30 --min-earnings 15000"
  stdout = """
    Zone       Fare (Rp)  Wait (min)  Requests/h  Served/h  Unserved/h  Priced out/h
    Ancol         40,000        14.9           1         0           1            17  held, short of drivers
    Bogor         36,000         9.6          10         8           2           150
    All zones                                 11         8           3           167

    Zone     Waiting  On a ride  Riding in empty  Drivers
    Ancol          1          0                0        1
    Bogor          3          7                7       17
    Offline                                           143
    Fleet          4          7                7      161

    Driver earnings:   Rp 15,000 an hour, after Rp 2,337 of fuel
    Unserved demand:   3 of 11 requests an hour
    Short of drivers:  Ancol

    """
  with_tool(() => {
    expect Setup(zone_rows, trip_rows, options).run_holding("zone,fare\nAncol,40000\n")
      == CommandResult { stdout }
  })
}

test "holding no zones changes nothing" with scenarios {
  held = each("", "zone,fare\n", "zone,fare\nDepok,\n")
  with_tool(() => {
    free = corridor.run()
    expect free.exit_code == 0 and corridor.run_holding(held) == free
  })
}

test "an error in the held fares names their file" with scenarios {
  with_tool(() => {
    expect corridor.run_holding("zone,fare\nSudirman,12000\nDepok,24500\n")
      == refused("held: fare: 24500 isn't a multiple of --step, on line 3")
    expect corridor.run_holding("zone,fare\nKemang,15000\n\nSudirman,9000\n")
      == refused("held: fare: 9000 is under --floor, on line 4")
    expect corridor.run("--hold lost") == refused("lost: no such file or folder")
  })
}

test "a held fare without its header is refused" with scenarios {
  with_tool(() => {
    expect twins.run_holding("Tebet,12000\n")
      == refused("held: zone: there's no column with this name, on line 1")
  })
}

test "a held fare of 22,000.00 is refused, even if Rp 22 is allowed" with scenarios {
  held = "zone,fare,notes\nBekasi,22,000.00\nTangerang,22000,as today\n"
  with_tool(() => {
    expect towns.run_holding(held, "--floor 1 --step 1")
      == refused("held: fare: must be 1000 or more, with no thousands mark, on line 2")
  })
}

test "a second --hold is refused" with scenarios {
  with_tool(() => {
    write_file("east", "zone,fare\nBekasi,20000\n")
    write_file("west", "zone,fare\nTangerang,21000\n")
    expect towns.run("--hold east --hold west")
      == refused("--hold can only be given once (see --help)")
  })
}

test "a file that's named --hold isn't a second use of the option" with scenarios {
  with_tool(() => {
    write_file("--hold", commute.zones)
    write_file("empty", "")
    expect run_command("{commute.options} --hold empty -- --hold trips").exit_code == 0
  })
}
