// March 2027, which the real recorder measures from a fake /proc.
import time
import server/scenarios { HostProcess, read_file, start_command, wait }
import /src/fake_proc { FakeProcess }
import /src/journal
import /src/printed_statement { row_in }
import /src/sample { Sample }
import ./books { output_of, with_campaigns }

// The simulated machine's clock starts on this day.
pub const first_day_file = "books/2027-03/2027-03-01.samples"

pub const march_statement = "statement 2027-03 --cost 100"

pub fn blender(ticks: Int) -> FakeProcess {
  FakeProcess { pid: 20, name: "blender", tag: "soda", ticks }
}

pub fn queue(reaped: Int, tag: Str = "") -> FakeProcess {
  FakeProcess { pid: 20, name: "blender", tag, reaped }
}

pub fn job(pid: Int, tag: Str, ticks: Int) -> FakeProcess {
  FakeProcess { pid, name: "render", parent: 20, started: 10_000, tag, ticks }
}

// Replaces all the processes in one instant.
pub fn show_only(processes: [FakeProcess], busy_ticks: Int = 0) {
  scenarios.main_host().edit_disk((edit disk) => {
    disk.files.retain((path, _) => not path.starts_with("/proc/"))
    disk.folders.retain((path, _) => not path.starts_with("/proc/"))
    fake_proc.show(edit disk.files, processes, busy_ticks)
  })
}

pub fn start_recorder(options: Str = "") -> HostProcess {
  running = start_command("books record blender ffmpeg {options}")
  wait(1s)
  running
}

// Records a queue and its jobs, with one sample of each round.
pub fn record_rounds(rounds: [List<FakeProcess>]) {
  show_only(rounds[0])
  running = start_recorder("--count {rounds.size - 1}")
  for index in 1..rounds.size {
    show_only(rounds[index])
    wait(10s)
  }

  expect running.wait_for_exit(1m) == 0
}

// A queue for boots runs a job for soda, of which a sample sees 1 second out of 1.5. Then it runs
// 2 seconds of jobs that no sample sees.
pub fn with_mixed_queue(scene: fn()) {
  with_campaigns(() => {
    record_rounds([
      [queue(0, "boots")],
      [queue(0, "boots"), job(21, "soda", 100)],
      [queue(150, "boots")],
      [queue(350, "boots")],
    ])
    scene()
  })
}

pub fn samples_in(path: Str) -> List<Sample> {
  march = time.YearMonth.parse("2027-03") else panic("that's a month")
  var samples = List<Sample>(), reader = journal.Reader.new(march)
  expect reader.read(read_file(path) else "", interval => samples.push(interval)) == 0
  samples
}

// Returns the CPU seconds of soda, boots and overhead.
pub fn seconds_charged() -> List<Text> {
  printed = output_of(march_statement)
  ["soda", "boots", "overhead"].map(label => row_in(printed, label)?.cpu_seconds else "no share")
}
