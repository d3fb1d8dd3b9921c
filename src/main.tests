// These tests run the real main on a simulated machine.
import server/scenarios { run_command }

test "it prints the founding memo" with scenarios {
  scenarios.run(main, autostart: false, () => {
    expect run_command("").stdout.starts_with("Pay the staff.")
  })
}
