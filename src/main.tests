// These tests run the real main on a simulated machine.
import server/scenarios {
  CommandResult, HostProcess, check_all_or_nothing, check_concurrent, read_file, run_command,
  start_command, wait, write_file,
}
import ./fake_proc { FakeProcess }
import ./journal
import ./sample { Sample }

// Runs a command on the ledger, checks that it succeeds quietly, and returns what it prints.
fn output_of(command: Str) -> Text {
  result = run_command("books {command}")
  expect result == CommandResult { stdout: result.stdout }
  result.stdout
}

fn expect_refusal(command: Str, message: Str) {
  expect run_command("books {command}")
    == CommandResult { exit_code: 1, stderr: "machine-time: {message}\n" }
}

fn with_campaigns(scene: fn()) {
  scenarios.run(main, autostart: false, () => {
    _ = output_of("campaign soda --client Fizz --folder /jobs/soda")
    _ = output_of("campaign boots --client Stride --folder /jobs/boots/")
    scene()
  })
}

test "campaigns are listed by name, with their folders' real paths" with scenarios {
  with_campaigns(() => {
    write_file("art/logo.svg", "")
    _ = output_of("campaign soda --folder art")
    _ = output_of("campaign boots --drop-folder /jobs/boots")
    expect output_of("campaigns") == """
      Campaign  Client  Folder
      boots     Stride
      soda      Fizz    /here/art
      soda      Fizz    /jobs/soda

      """
  })
}

test "a change to a campaign that's refused changes nothing" with scenarios {
  with_campaigns(() => {
    before = output_of("campaigns")
    expect_refusal("campaign tea", "tea is new, so it needs a --client")
    expect_refusal(
      "campaign tea --client Leaf --folder /jobs/soda",
      "/jobs/soda already belongs to soda",
    )
    expect_refusal(
      "campaign soda --folder nowhere",
      "nowhere isn't the full path of a folder below /",
    )
    expect_refusal(
      "campaign soda --drop-folder /jobs/boots",
      "/jobs/boots isn't one of soda's folders",
    )
    expect run_command("books campaign {each("overhead", "a,b")} --client Leaf").exit_code == 2
    expect output_of("campaigns") == before
  })
}

test "a damaged list of campaigns isn't overwritten" with scenarios {
  with_campaigns(() => {
    write_file("books/campaigns.json", "[")
    expect run_command("books campaign tea --client Leaf").exit_code == 1
    expect read_file("books/campaigns.json") == "["
  })
}

test "two campaigns that ask for one folder at once can't both have it" with scenarios {
  with_campaigns(
    () => check_concurrent(
      "books campaign soda --folder /jobs/new",
      "books campaign boots --folder /jobs/new",
      reads: ["books campaigns"],
    )
  )
}

test "whatever fails, a campaign is added whole or not at all" with scenarios {
  with_campaigns(
    () => check_all_or_nothing("books campaign tea --client Leaf --folder /jobs/tea", reads: [
      "books campaigns",
    ])
  )
}

// The simulated machine's clock starts on this day.
const first_day_file = "books/2027-03/2027-03-01.samples"

fn show(busy_ticks: Int, processes: [FakeProcess]) {
  for (path, text) in fake_proc.machine_files(busy_ticks) + processes.flat_map(one => one.files()) {
    write_file(path, text)
  }
}

fn blender(ticks: Int) -> FakeProcess {
  FakeProcess { pid: 20, name: "blender", tag: "soda", ticks }
}

fn samples_in(path: Str) -> List<Sample> {
  var samples = List<Sample>()
  expect journal.read(read_file(path) else "", interval => samples.push(interval)) == 0
  samples
}

fn start_recorder(options: Str = "") -> HostProcess {
  process = start_command("books record blender ffmpeg {options}")
  wait(1s)
  process
}

test "the recorder saves each interval, and the unfinished one when it's stopped" with scenarios {
  with_campaigns(() => {
    show(0, [blender(500)])
    process = start_recorder()
    show(300, [blender(700)])
    wait(12s)
    show(400, [blender(750)])
    process.signal(each(:term, :int, :hup))
    expect process.wait_for_exit(1s) == 0
    samples = samples_in(first_day_file)
    expect samples.map(interval => interval.readings[0].used.cpu_micros) == [2_000_000, 500_000]
    expect samples.map(interval => interval.machine.cpu_micros) == [3_000_000, 1_000_000]
    expect samples[0].processes[0].context.tag == "soda" and samples[0].until == samples[1].from
  })
}

test "a second recorder is refused" with scenarios {
  with_campaigns(() => {
    show(0, [blender(0)])
    first = start_recorder("--count 1")
    expect_refusal("record blender", "another recorder is using this ledger")
    expect first.wait_for_exit(1m) == 0 and samples_in(first_day_file).size == 1
  })
}

test "the recorder cuts off a line that a crash tore, and keeps the others" with scenarios {
  with_campaigns(() => {
    show(0, [blender(0)])
    _ = run_command("books record blender --count 2")
    saved = read_file(first_day_file) else ""
    write_file(first_day_file, saved + saved.first_bytes(30))
    _ = run_command("books record blender --count 1")
    expect samples_in(first_day_file).size == 3
    expect (read_file(first_day_file) else "").starts_with(saved)
  })
}

test "each day's file can be read by itself" with scenarios {
  with_campaigns(() => {
    show(0, [blender(0)])
    process = start_recorder("--every 10h --count 3")
    expect process.wait_for_exit(31h) == 0
    expect samples_in("books/2027-03/2027-03-02.samples")[0].processes.size == 1
  })
}

test "the recorder stops and says so if the disk is full" with scenarios {
  with_campaigns(() => {
    show(0, [blender(0)])
    process = start_recorder()
    wait(10s)
    scenarios.set_disk_fault(:full)
    expect process.wait_for_exit(1m) == 1 and process.stderr().contains("2027-03-01.samples")
    scenarios.set_disk_fault(:ok)
    expect samples_in(first_day_file).size == 1
  })
}

test "no kill, power cut or failing disk spoils what was recorded" with scenarios {
  with_campaigns(() => {
    show(0, [blender(0)])
    _ = run_command("books record blender --count 2")
    saved = read_file(first_day_file) else ""
    simulate(() => { _ = run_command("books record blender --count 3") })
    expect run_command("books record blender --count 1").exit_code == 0
    expect (read_file(first_day_file) else "").starts_with(saved)
    expect 3 <= samples_in(first_day_file).size <= 6
  })
}
