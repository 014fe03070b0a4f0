// These tests run the real main on a simulated machine.
import server/scenarios {
  CommandResult, check_all_or_nothing, check_concurrent, read_file, run_command, write_file,
}

// Runs a command on the ledger, checks that it succeeds quietly, and returns what it prints.
fn output_of(command: Str) -> Text {
  result = run_command("books {command}")
  expect result == CommandResult { stdout: result.stdout }
  result.stdout
}

fn expect_refusal(command: Str, message: Str) {
  expect run_command("books {command}")
    == CommandResult { exit_code: 1, stderr: "machine-time: {message}\n" }
}

fn with_campaigns(scene: fn()) {
  scenarios.run(main, autostart: false, () => {
    _ = output_of("campaign soda --client Fizz --folder /jobs/soda")
    _ = output_of("campaign boots --client Stride --folder /jobs/boots/")
    scene()
  })
}

test "campaigns are listed by name, with their folders' real paths" with scenarios {
  with_campaigns(() => {
    write_file("art/logo.svg", "")
    _ = output_of("campaign soda --folder art")
    _ = output_of("campaign boots --drop-folder /jobs/boots")
    expect output_of("campaigns") == """
      Campaign  Client  Folder
      boots     Stride
      soda      Fizz    /here/art
      soda      Fizz    /jobs/soda

      """
  })
}

test "a change to a campaign that's refused changes nothing" with scenarios {
  with_campaigns(() => {
    before = output_of("campaigns")
    expect_refusal("campaign tea", "tea is new, so it needs a --client")
    expect_refusal(
      "campaign tea --client Leaf --folder /jobs/soda",
      "/jobs/soda already belongs to soda",
    )
    expect_refusal(
      "campaign soda --folder nowhere",
      "nowhere isn't the full path of a folder below /",
    )
    expect_refusal(
      "campaign soda --drop-folder /jobs/boots",
      "/jobs/boots isn't one of soda's folders",
    )
    expect run_command("books campaign {each("overhead", "a,b")} --client Leaf").exit_code == 2
    expect output_of("campaigns") == before
  })
}

test "a damaged list of campaigns isn't overwritten" with scenarios {
  with_campaigns(() => {
    write_file("books/campaigns.json", "[")
    expect run_command("books campaign tea --client Leaf").exit_code == 1
    expect read_file("books/campaigns.json") == "["
  })
}

test "two campaigns that ask for one folder at once can't both have it" with scenarios {
  with_campaigns(
    () => check_concurrent(
      "books campaign soda --folder /jobs/new",
      "books campaign boots --folder /jobs/new",
      reads: ["books campaigns"],
    )
  )
}

test "whatever fails, a campaign is added whole or not at all" with scenarios {
  with_campaigns(
    () => check_all_or_nothing("books campaign tea --client Leaf --folder /jobs/tea", reads: [
      "books campaigns",
    ])
  )
}
