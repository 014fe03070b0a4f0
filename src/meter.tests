import tasks
import ./procfs { Machine }

fn job(
  pid: Int,
  parent: Int,
  own: Quantity,
  reaped: Quantity = 0,
  started: Quantity = 0,
) -> Observed {
  Observed {
    status: Status { pid, started, parent, name: "job", own_ticks: own, reaped_ticks: reaped },
    watched: Watched { application: "job", memory_kib: 100 },
  }
}

// Takes a snapshot 10 seconds after the last. `round` counts them from 1.
fn snapshot_of(round: Quantity, processes: [Observed]) -> Snapshot {
  _ = tasks.sleep(10s)
  Snapshot {
    at: Clock.now(),
    awake: Clock.monotonic(),
    machine: Machine { uptime_ticks: round * 1000, busy_ticks: round * 500, used_kib: 400 },
    processes: Map.of(processes, observed => (observed.status.pid, observed)),
  }
}

// Returns the pids and ticks that are recorded for each interval between these snapshots.
fn ticks_in(rounds: [List<Observed>]) -> List<List<(Int, Int)>> {
  var meter = Meter.new(snapshot_of(1, rounds[0])), recorded = List<List<(Int, Int)>>()
  for index in 1..rounds.size {
    readings = meter.advance(snapshot_of(index + 1, rounds[index])).readings
    recorded.push(readings.map(reading => (reading.pid, reading.used.cpu_micros / 10_000)).sorted())
  }

  recorded
}

test "only the interval's own use is recorded, and memory only since a process began" {
  var meter = Meter.new(snapshot_of(1, [job(2, 1, 5000)]))
  interval = meter.advance(snapshot_of(2, [job(2, 1, 5030), job(3, 1, 7, started: 1800)]))
  expect interval.elapsed_ms == 10_000
  expect interval.machine == Usage { cpu_micros: 5_000_000, memory_kib_seconds: 4000 }
  expect interval.readings == [
    Reading { pid: 2, used: Usage { cpu_micros: 300_000, memory_kib_seconds: 1000 } },
    Reading { pid: 3, used: Usage { cpu_micros: 70_000, memory_kib_seconds: 200 } },
  ]
}

test "a new process with an old pid starts from nothing" {
  expect ticks_in([[job(2, 1, 50)], [job(2, 1, 60, started: 1500)]]) == [[(2, 60)]]
}

test "an old process that comes into view isn't charged for its past" {
  expect ticks_in([[], [job(2, 1, 9000)], [job(2, 1, 9005)]]) == [[(2, 0)], [(2, 5)]]
  expect ticks_in([[Observed { ..job(2, 1, 9000), watched: none }], [job(2, 1, 9005)]])
    == [[(2, 5)]]
}

test "a child that was never seen is put down to its parent" {
  expect ticks_in([[job(2, 1, 0)], [job(2, 1, 1, reaped: 40)]]) == [[(2, 41)]]
}

test "a busy child's last moments are its own, and not its idle wrapper's or its parent's" {
  expect ticks_in([
    [job(2, 1, 0), job(3, 2, 1), job(4, 3, 100)],
    [job(2, 1, 0), job(3, 2, 1), job(4, 3, 900)],
    [job(2, 1, 0, reaped: 951)],
  ])[1] == [(2, 0), (3, 0), (4, 50)]
}

test "a child that's reaped just after its parent was read isn't counted twice" {
  expect ticks_in([[job(2, 1, 0), job(3, 2, 900)], [job(2, 1, 0)], [job(2, 1, 0, reaped: 905)]])
    == [[(2, 0), (3, 0)], [(2, 5)]]
}

test "a child that's never reaped doesn't hide later ones" {
  expect ticks_in([
    [job(2, 1, 0), job(3, 2, 900)],
    [job(2, 1, 0)],
    [job(2, 1, 0)],
    [job(2, 1, 0, reaped: 5)],
  ])[2] == [(2, 5)]
}

test "a circle of parents doesn't hang the meter" {
  expect ticks_in([[job(2, 3, 5), job(3, 2, 5)], []]) == [[]]
}

// A model of the kernel. Each number picks one of the living processes.
type Step = fork(u8) | work(u8, ticks: u8) | end(u8) | look | look_during_end(u8)

type Kernel { living: List<Observed> = [job(2, 1, 0)], next_pid: Int = 3, worked: Int = 0 }

fn Kernel.index(self, choice: u8) -> Int { Int(choice) % @living.size }

// Ends a process after its descendants, unless it's the first one.
fn Kernel.end(edit self, pid: Int) {
  if pid == 2 { return }
  while @living.first_where(other => other.status.parent == pid)?.status.pid is some(child) {
    @end(child)
  }

  ended =
    @living.remove(@living.find_where(other => other.status.pid == pid) else panic("it lives"))
  edit parent = @living.first_where(other => other.status.pid == ended.status.parent)
    else panic("children end first")
  parent.status.reaped_ticks += ended.status.own_ticks + ended.status.reaped_ticks
}

test "each tick of a family of processes is recorded exactly once" (steps: List<Step>) {
  var kernel = Kernel {}, round = 1, recorded = 0
  var meter = Meter.new(snapshot_of(round, kernel.living))
  for step in steps + [Step.look] {
    var seen: List<Observed>? = none
    match step {
      :fork(choice) => {
        parent = kernel.living[kernel.index(choice)].status.pid
        kernel.living.push(job(kernel.next_pid, parent, 0, started: round * 1000 + 1))
        kernel.next_pid += 1
      }
      :work(choice, ticks) => {
        kernel.living[kernel.index(choice)].status.own_ticks += ticks
        kernel.worked += ticks
      }
      :end(choice) => kernel.end(kernel.living[kernel.index(choice)].status.pid)
      :look => seen = kernel.living
      :look_during_end(choice) => {
        before = copy kernel.living
        kernel.end(before[kernel.index(choice)].status.pid)
        seen = before.filter(was => kernel.living.any(other => other.status.pid == was.status.pid))
      }
    }

    processes = seen else continue
    round += 1
    readings = meter.advance(snapshot_of(round, processes)).readings
    recorded += readings.sum(reading => reading.used.cpu_micros) / 10_000
    expect recorded <= kernel.worked
  }

  expect recorded == kernel.worked
}
