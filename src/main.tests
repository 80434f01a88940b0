// These tests run the real main on a simulated machine.
import server/scenarios { run_command }

fn with_tool(scene: fn()) { scenarios.run(main, autostart: false, scene) }

test "a town's number decides its map" with scenarios {
  with_tool(() => {
    first = run_command("--town 1")
    expect first.exit_code == 0 and first.stdout.contains("[###]")
    expect run_command("--town 1") == first
    expect run_command("--town 2") != first
  })
}

test "a bad option is refused" with scenarios {
  with_tool(() => {
    expect run_command("--town north").exit_code == 2
    expect run_command("--help").stdout.contains("usage")
  })
}
