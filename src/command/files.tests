// How the command takes the zones and the trips. input.tests has many more cases.
import server/scenarios { run_command, write_file }
import ../main { Setup, commute, kota, refused, towns, twins, with_tool, zones_header }

test "an error names the file that's missing or wrong" with scenarios {
  with_tool(() => {
    expect run_command("zones lost {commute.options}") == refused("lost: no such file or folder")
    write_file("empty", "zone,base_fare,price_sensitivity\n")
    expect run_command("empty trips {commute.options}") == refused("empty: there are no zones")
    write_file("stray", commute.trips + "Kota,Bogor,1,60\n")
    expect run_command("zones stray {commute.options}")
      == refused("stray: Bogor isn't in the zones file, on line 6")
  })
}

test "a pair without trips still needs a row in each direction" with scenarios {
  trips = twins.trips.replace("ancol,Tebet,0,60\n", "")
  with_tool(() => {
    expect Setup { ..twins, trips }.run()
      == refused("trips: there's no row from ancol to Tebet, and every pair needs its minutes")
  })
}

test "lines of only spaces or tabs don't change the report" with scenarios {
  spaced = Setup {
    ..kota,
    zones: "  \n{zones_header}   \nKota,10000,0.5\n \t\n",
    trips: "{kota.trips}\n  ",
  }

  options = "--target-wait 4 --patience 8 --fuel 0 --min-earnings 20000"
  with_tool(() => {
    plain = kota.run(options)
    expect plain.exit_code == 0
    expect spaced.run(options) == plain
  })
}

test "a short row after a line of spaces is refused, on its own line" with scenarios {
  zones = zones_header + "Kota,10000,0.5\n   \n  Depok\n"
  with_tool(() => {
    expect Setup { ..kota, zones }.run()
      == refused("zones: a row has a different number of cells than the header, on line 4")
  })
}

test "a base fare of 22,000.00 is refused, and one of 1000 isn't" with scenarios {
  zones =
    "zone,base_fare,price_sensitivity,notes\nTangerang,1000,1.2,promotion\nBekasi,22,000.00,1.1\n"
  with_tool(() => {
    expect Setup { ..towns, zones }.run()
      == refused("zones: base_fare: must be 1000 or more, with no thousands mark, on line 3")
  })
}
