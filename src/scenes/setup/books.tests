// Runs the real main on a simulated machine, with a ledger called books.
import server/scenarios { CommandResult, run_command }
import /src/main

pub fn with_campaigns(scene: fn()) {
  scenarios.run(main.main, autostart: false, () => {
    _ = output_of("campaign soda --client Fizz --folder /jobs/soda")
    _ = output_of("campaign boots --client Stride --folder /jobs/boots/")
    scene()
  })
}

// Runs a command on the ledger, checks that it succeeds quietly, and returns what it prints.
pub fn output_of(command: Str) -> Text {
  result = run_command("books {command}")
  expect result == CommandResult { stdout: result.stdout }
  result.stdout
}

pub fn expect_refusal(command: Str, message: Str) {
  expect run_command("books {command}")
    == CommandResult { exit_code: 1, stderr: "machine-time: {message}\n" }
}
