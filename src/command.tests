// Helpers for tests that run the real command on a simulated machine.
import server/scenarios { CommandResult, run_command }
import ./main

pub fn with_tool(scene: fn()) { scenarios.run(main.main, autostart: false, scene) }

// Runs a script with each seed, and expects this log.
pub fn expect_log(script: Str, log: Str, options: Str = "") {
  with_tool(() => {
    for seed in 1..8 {
      expect run_command("run --log --seed {seed}{options}", input: script)
        == CommandResult { stdout: "{log}\n" }
    }
  })
}
