// These tests run the real main on a simulated machine.
import server/scenarios { run_command }

fn with_tool(scene: fn()) { scenarios.run(main, autostart: false, scene) }

test "prints the title" with scenarios {
  with_tool(() => {
    expect run_command("").stdout == "LULLABY WITH FLOORBOARDS\n"
  })
}
