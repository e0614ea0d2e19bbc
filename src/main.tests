// These tests run the real main on a simulated machine.
import server/scenarios { run_command }

fn with_tool(scene: fn()) { scenarios.run(main, autostart: false, scene) }

test "prints the seed's message" (seed: Int) with scenarios {
  with_tool(() => {
    expect run_command("--seed {seed}").stdout.contains(messages.for_seed(seed).sentence())
  })
}

test "a seed has to be a whole number" with scenarios {
  with_tool(() => {
    run = run_command("--seed sock")
    expect run.exit_code == 2 and run.stdout == "" and run.stderr.contains("--seed")
  })
}
