import ./headcount { Headcount }

fn report_on(names: [Text]) -> Report {
  Report {
    zones: List.filled_by(names.size, at => ZoneLine {
      name: names[at],
      fare: 10_000 + at,
      is_held: false,
      wait: :minutes(4.0),
      verdict: :meets_target,
      demand: Demand { requests: 9, served: 7, priced_out: 1 },
    }),
    drivers: Headcount {
      zones: List.filled(names.size, ZoneCount { waiting: 1, with_rider: 2, riding_in: 3 }),
      offline: 0,
    },
    earnings: none,
  }
}

test "every zone of a very large city is printed, in both tables" {
  names = List.filled_by(1_000, at => "z{at}")
  lines = render(report_on(names)).lines().map(line => line.words().list().join(" "))
  for at, name in names {
    expect lines[1 + at] == "{name} {(10_000 + at).with_commas()} 4.0 9 7 2 1"
    expect lines[1_004 + at] == "{name} 1 2 3 6"
  }

  expect lines[1_001] == "All zones 9,000 7,000 2,000 1,000"
  expect lines[2_004] == "Fleet 1,000 2,000 3,000 6,000"
}

test "the earnings name a commission if there is one, however little it comes to" {
  (commission, ending) = each(
    (none, ""),
    (some(0), " and Rp 0 of commission"),
    (some(5_235), " and Rp 5,235 of commission"),
  )
  earnings = Earnings { take_home: 20_940, fuel: 1_200, commission }
  expect render(Report { ..report_on(["Kota"]), earnings })
    .contains("\nDriver earnings:   Rp 20,940 an hour, after Rp 1,200 of fuel{ending}\n")
}

test "a line break in a name can't add a row" {
  expect render(report_on(["Kota\nOffline  5"])).lines().size
    == render(report_on(["Kota"])).lines().size
}
