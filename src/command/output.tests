// What's printed, and what happens when there's no report or nobody to read it.
import server/scenarios { CommandResult, start_command }
import ../main { Setup, commute, kota, kota, with_tool, zones_header }

test "the whole report" with scenarios {
  stdout = """
    Zone       Fare (Rp)  Wait (min)  Requests/h  Served/h  Unserved/h  Priced out/h
    Depok         10,000         4.0         300       240          60             0  short of drivers
    Kota           5,000   no riders           0         0           0             0
    All zones                                300       240          60             0

    Zone   Waiting  On a ride  Riding in empty  Drivers
    Depok       25         88               60      173
    Kota         0          0                0        0
    Fleet       25         88               60      173

    Driver earnings:   Rp 8,740 an hour, after Rp 5,133 of fuel
    Unserved demand:   60 of 300 requests an hour
    Short of drivers:  Depok

    """
  with_tool(() => { expect commute.run() == CommandResult { stdout } })
}

test "drivers who can't earn the minimum are shown as offline" with scenarios {
  stdout = """
    Zone       Fare (Rp)  Wait (min)  Requests/h  Served/h  Unserved/h  Priced out/h
    Depok         10,000  no drivers         300         0         300             0  short of drivers
    Kota           5,000   no riders           0         0           0             0
    All zones                                300         0         300             0

    Zone     Waiting  On a ride  Riding in empty  Drivers
    Depok          0          0                0        0
    Kota           0          0                0        0
    Offline                                           173
    Fleet          0          0                0      173

    Driver earnings:   none, since the whole fleet is offline
    Unserved demand:   300 of 300 requests an hour
    Short of drivers:  Depok

    """
  with_tool(() => {
    expect commute.run("--min-earnings 20000") == CommandResult { stdout }
  })
}

test "even one offline driver has a row" with scenarios {
  // 73 drivers earn Rp 28,931.5 an hour, so any more than that go offline.
  with_tool(() => {
    result = kota.run("--fleet 74 --patience 8 --min-earnings 28932")
    expect result.stdout.split_text("\n\n").get(1) == """
      Zone     Waiting  On a ride  Riding in empty  Drivers
      Kota          25         48                0       73
      Offline                                             1
      Fleet         25         48                0       74
      """
  })
}

test "a market that can't be balanced prints no numbers" with scenarios {
  zones = zones_header + "Depok,10000,5000\nKota,10000,0\n"
  with_tool(() => {
    expect Setup { ..commute, zones }.run() == CommandResult {
      exit_code: 1,
      stderr: "fares: the market couldn't be balanced. Is an input far too large or too small?\n",
    }
  })
}

test "results that are too large to show print no numbers" with scenarios {
  options = each(commute.options, "{kota.options} --target-wait 4 --patience 8")
  with_tool(() => {
    expect Setup("Kota,10000,0", "Kota,Kota,1e17,10", options).run("--fleet 1000000")
      == CommandResult {
        exit_code: 1,
        stderr: "fares: the results are too large to show. Is an input far too large or too small?\n",
      }
  })
}

test "a reader that goes away ends the tool with 141" with scenarios {
  with_tool(() => {
    process = start_command("zones trips {commute.options}")
    process.close_output()
    expect process.wait_for_exit(1m) == 141
  })
}
