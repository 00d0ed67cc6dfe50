// These tests run the real main on a simulated machine, where it can be stopped and started again.
import server/scenarios { run_command }
import ./main

test "the usage mentions --match" with scenarios {
  scenarios.run(main.main, autostart: false, () => {
    expect run_command("--help").stdout.contains("--match FILE")
  })
}
