// These tests run the real main on a simulated machine.
import server/scenarios { CommandResult, run_command, start_command, write_file }

// Everyone rides from Depok to Kota, as in the case that equilibrium.tests works by hand.
const zones = "zone,base_fare,price_sensitivity\nDepok,10000,0\nKota,10000,0\n"
const trips = """
  from,to,trips_per_hour,minutes
  Depok,Depok,0,10
  Depok,Kota,300,20
  Kota,Depok,0,15
  Kota,Kota,0,10

  """

const fares = "--floor 5000 --ceiling 10000 --step 500"
const usual = "--fleet 173 --fuel 6000 {fares} --target-wait 3.5 --patience 8"

fn with_tool(scene: fn()) {
  scenarios.run(main, autostart: false, files: [("zones", zones), ("trips", trips)], scene)
}

fn refused(message: Str) -> CommandResult {
  CommandResult { exit_code: 2, stderr: "fares: {message}\n" }
}

test "the whole report" with scenarios {
  stdout = """
    Zone       Fare (Rp)  Wait (min)  Requests/h  Served/h  Unserved/h  Priced out/h
    Depok         10,000         4.0         300       240          60             0  short of drivers
    Kota           5,000   no riders           0         0           0             0
    All zones                                300       240          60             0

    Zone   Waiting  On a ride  Riding in empty  Drivers
    Depok       25         88               60      173
    Kota         0          0                0        0
    Fleet       25         88               60      173

    Driver earnings:   Rp 8,740 an hour, after Rp 5,133 of fuel
    Unserved demand:   60 of 300 requests an hour
    Short of drivers:  Depok

    """
  with_tool(() => {
    expect run_command("zones trips {usual}") == CommandResult { stdout }
  })
}

test "drivers who can't earn the minimum are shown as offline" with scenarios {
  stdout = """
    Zone       Fare (Rp)  Wait (min)  Requests/h  Served/h  Unserved/h  Priced out/h
    Depok         10,000  no drivers         300         0         300             0  short of drivers
    Kota           5,000   no riders           0         0           0             0
    All zones                                300         0         300             0

    Zone     Waiting  On a ride  Riding in empty  Drivers
    Depok          0          0                0        0
    Kota           0          0                0        0
    Offline                                           173
    Fleet          0          0                0      173

    Driver earnings:   none, since the whole fleet is offline
    Unserved demand:   300 of 300 requests an hour
    Short of drivers:  Depok

    """
  with_tool(() => {
    expect run_command("zones trips {usual} --min-earnings 20000") == CommandResult { stdout }
  })
}

test "an error names the file that's missing or wrong" with scenarios {
  with_tool(() => {
    expect run_command("zones lost {usual}") == refused("lost: no such file or folder")
    write_file("empty", "zone,base_fare,price_sensitivity\n")
    expect run_command("empty trips {usual}") == refused("empty: there are no zones")
    write_file("stray", trips + "Kota,Bogor,1,60\n")
    expect run_command("zones stray {usual}")
      == refused("stray: Bogor isn't in the zones file, on line 6")
  })
}

test "an impossible option is refused" with scenarios {
  (option, message) = each(
    ("--fleet 0", "--fleet"),
    ("--fuel -1", "--fuel"),
    ("--fuel inf", "--fuel"),
    ("--step 0", "--step"),
    ("--floor 0", "--floor"),
    ("--patience 0", "--patience"),
    ("--min-earnings 0", "--min-earnings"),
    ("--target-wait 4.25", "--target-wait"),
    ("--floor 10500", "--floor is above --ceiling"),
    ("--step 10001", "no multiple of --step is between --floor and --ceiling"),
    ("--pickup 3.5", "--target-wait has to be longer than --pickup"),
  )
  with_tool(() => {
    result = run_command("zones trips {usual} {option}")
    expect result.exit_code == 2 and result.stdout == ""
    expect result.stderr.starts_with("fares: {message}")
  })
}

test "a market that can't be balanced prints no numbers" with scenarios {
  with_tool(() => {
    write_file("zones", "zone,base_fare,price_sensitivity\nDepok,10000,5000\nKota,10000,0\n")
    expect run_command("zones trips {usual}") == CommandResult {
      exit_code: 1,
      stderr: "fares: the market couldn't be balanced. Is an input far too large or too small?\n",
    }
  })
}

test "a reader that goes away ends the tool with 141" with scenarios {
  with_tool(() => {
    process = start_command("zones trips {usual}")
    process.close_output()
    expect process.wait_for_exit(1m) == 141
  })
}
