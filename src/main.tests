// These tests run the real main on a simulated machine.
import server/scenarios { CommandResult, run_command, write_file }

const zones = "zone,base_fare,price_sensitivity\nKota,10000,1\n"
const trips = "from,to,trips_per_hour,minutes\nKota,Kota,600,10\n"

fn with_tool(scene: fn()) {
  scenarios.run(main, autostart: false, files: [("zones", zones), ("trips", trips)], scene)
}

fn refused(message: Str) -> CommandResult {
  CommandResult { exit_code: 2, stderr: "fares: {message}\n" }
}

test "a city is read" with scenarios {
  with_tool(() => {
    expect run_command("zones trips") == CommandResult { stdout: "1 zone\n" }
  })
}

test "an error names the file that's missing or wrong" with scenarios {
  with_tool(() => {
    expect run_command("zones lost") == refused("lost: no such file or folder")
    write_file("empty", "zone,base_fare,price_sensitivity\n")
    expect run_command("empty trips") == refused("empty: there are no zones")
    write_file("stray", trips + "Kota,Bogor,1,60\n")
    expect run_command("zones stray") == refused("stray: Bogor isn't in the zones file, on line 3")
  })
}
