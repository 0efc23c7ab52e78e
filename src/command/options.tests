// What the options do, and which are refused. --hold, --compare and --commission have their own
// files.
import server/scenarios { CommandResult, run_command, write_file }
import ../main { Setup, commute, kota, refused, with_tool, zones_header }

test "the pickup adds to the wait, and keeps drivers busy" with scenarios {
  // 25 drivers make the search 2 minutes, and 4 rides a minute of 5 + 10 minutes take 60 more.
  stdout = """
    Zone       Fare (Rp)  Wait (min)  Requests/h  Served/h  Unserved/h  Priced out/h
    Kota          10,000         7.0         300       240          60             0
    All zones                                300       240          60             0

    Zone   Waiting  On a ride  Riding in empty  Drivers
    Kota        25         60                0       85
    Fleet       25         60                0       85

    Driver earnings:   Rp 24,000 an hour, after Rp 4,235 of fuel
    Unserved demand:   60 of 300 requests an hour
    Short of drivers:  no zones

    """
  with_tool(() => {
    expect kota.run("--fleet 85 --patience 8 --pickup 5") == CommandResult { stdout }
  })
}

test "an option that's left out has the default that README.md gives" with scenarios {
  (option, default, other) =
    each(("--pickup", "2", "2.1"), ("--patience", "15", "14"), ("--min-earnings", "1000", "1001"))
  fleet = if option == "--min-earnings" { "--fleet 5000" } else { "--fleet 73" }
  with_tool(() => {
    left_out = kota.run(fleet)
    expect left_out.exit_code == 0
    expect kota.run("{fleet} {option} {default}") == left_out
    expect kota.run("{fleet} {option} {other}").stdout != left_out.stdout
  })
}

// The options come from --help, so this covers any that's added later.
test "no option drops a file that it's given, and the others take their last value" with scenarios {
  options = "zones trips {commute.options} --pickup 2 --min-earnings 1000 --commission 10"
  joiner = each(" ", "=")
  with_tool(() => {
    write_file("empty", "")
    once = run_command(options)
    expect once.exit_code == 0

    help = run_command("--help").stdout.lines().filter(line => line.starts_with("  --"))
    expect help.size >= 12
    for line in help {
      (option, some(value)) = line.trim().cut_text("  ").0.cut(' ') else continue
      if value == "FILE" {
        expect run_command("{option}{joiner}empty {options} {option} empty")
          == refused("{option} can only be given once (see --help)")
      } else {
        expect run_command("{option}{joiner}7 {options}") == once
      }
    }
  })
}

test "a target that's only just longer than the pickup is accepted" with scenarios {
  pickup = each("3.4", "3.499")
  with_tool(() => { expect commute.run("--pickup {pickup}").exit_code == 0 })
}

test "fuel may be free, and the minimum earnings as low as 1" with scenarios {
  stdout = """
    Zone       Fare (Rp)  Wait (min)  Requests/h  Served/h  Unserved/h  Priced out/h
    Kota          10,000         4.0         300       240          60             0
    All zones                                300       240          60             0

    Zone   Waiting  On a ride  Riding in empty  Drivers
    Kota        25         48                0       73
    Fleet       25         48                0       73

    Driver earnings:   Rp 32,877 an hour, after Rp 0 of fuel
    Unserved demand:   60 of 300 requests an hour
    Short of drivers:  no zones

    """
  min_earnings = each("20000", "1")
  with_tool(() => {
    expect kota.run("--target-wait 4 --patience 8 --fuel 0 --min-earnings {min_earnings}")
      == CommandResult { stdout }
  })
}

test "an impossible option is refused" with scenarios {
  (option, message) = each(
    ("--fleet 0", "--fleet"),
    ("--fuel -1", "--fuel"),
    ("--fuel inf", "--fuel"),
    ("--step 0", "--step"),
    ("--floor 0", "--floor"),
    ("--patience 0", "--patience"),
    ("--min-earnings 0", "--min-earnings"),
    ("--target-wait 4.25", "--target-wait"),
    ("--floor 10500", "--floor is above --ceiling"),
    ("--step 10001", "no multiple of --step is between --floor and --ceiling"),
    ("--pickup 3.5", "--target-wait has to be longer than --pickup"),
  )
  with_tool(() => {
    result = commute.run(option)
    expect result.exit_code == 2 and result.stdout == ""
    expect result.stderr.starts_with("fares: {message}")
  })
}

test "fuel and the minimum earnings have to be whole rupiah" with scenarios {
  (fuel, min_earnings, option) = each(
    ("6.000", "1000", "--fuel"),
    ("6000", "20.000", "--min-earnings"),
    ("6000.5", "1000", "--fuel"),
    ("6000", "1000.5", "--min-earnings"),
  )
  with_tool(() => {
    expect kota.run("--fuel {fuel} --min-earnings {min_earnings}")
      == refused("{option} has to be an integer (see --help)")
  })
}

type Thousands = Int where 1_000 <= it <= 999_999_999

// The options come from --help, so this covers any that's added later with RP as its value.
test "rupiah with a thousands mark are refused, wherever they're given" (amount: Thousands)
    with scenarios {
  mark = each(".", ",", " ", "'", "_")
  marked = each(amount, amount / 1_000 * 1_000).with_commas().replace(",", mark)
  with_tool(() => {
    help = run_command("--help").stdout
    options = help.lines().filter(line => line.contains(" RP ")).map(line => line.trim().cut(' ').0)
    expect options.size >= 5
    for option in options {
      expect commute.run("{option} \"{marked}\"")
        == refused("{option} has to be an integer (see --help)")
    }

    for cell in [marked, "\"{marked}\""] {
      result = Setup { ..kota, zones: "{zones_header}Kota,{cell},0" }.run()
      expect result.exit_code == 2 and result.stdout == ""
      expect result.stderr.starts_with("fares: zones: ") and result.stderr.ends_with("on line 2\n")
    }
  })
}
