// Works out what was used between two snapshots.
import ./counters { micros }
import ./finished_children { EndedByReaper, Tracer }
import ./meter_terms { micros_listed, micros_read, micros_seen, micros_unseen }
import ./procfs
import ./sample { Process, Reading, Sample }
import ./snapshot { Snapshot, describe }
import ./usage { Quantity, TooMuchUse, Usage }

pub type Meter { pub readonly last: Snapshot, tracer: Tracer }

pub fn Meter.new(take first: Snapshot) -> Meter { Meter { last: first, tracer: Tracer.new() } }

pub fn Meter.advance(edit self, take now: Snapshot) -> Sample {
  proved require now.is_by_pid()

  // Each interval begins where the last one ended, so none is skipped or measured twice.
  claim if succeeds {
    result.from == old @last.at and result.until == @last.at and identical(@last, old now)
  }

  // A process's readings have just the growth in its own count, and nothing of its children's.
  claim every pid: Int {
    if succeeds {
      micros_read(result.readings, pid) == micros_seen(old @last, old now, pid).own
    }
  }

  // What's listed for its finished children leaves out all that they had used when last seen.
  claim every pid: Int {
    if succeeds {
      micros_listed(result.finished, pid) <= micros_unseen(old @last, old now, pid)
    }
  }

  elapsed_ms = Size((now.awake - @last.awake).ms())
  ended_below = finished_children.ended_by_reaper(@last, now)
  OwnUse { processes, readings } = @own_use(now, ended_below, elapsed_ms)
  busy_ticks = counters.increase(@last.machine.busy_ticks, now.machine.busy_ticks)
  interval = Sample {
    from: @last.at,
    until: now.at,
    elapsed_ms,
    machine: usage_of(busy_ticks, now.machine.used_kib, elapsed_ms),
    processes,
    readings,
    finished: @tracer.advance(@last, now, ended_below),
  }

  @last = now
  interval
}

// The sampled processes, and what each of them used itself.
data OwnUse { processes: List<Process>, readings: List<Reading> }

const ms_per_tick = procfs.micros_per_tick / 1000

fn Meter.own_use(self, now: Snapshot, ended_below: EndedByReaper, elapsed_ms: Size) -> OwnUse {
  proved require now.is_by_pid()
  claim every pid: Int {
    if succeeds {
      micros_read(result.readings, pid) == micros_seen(@last, now, pid).own
    }
  }

  var processes = List<Process>(), readings = List<Reading>()
  for pid, observed in now.processes {
    invariant every other: Int {
      micros_read(readings, other)
        == if _rest.has(other) { 0 } else { micros_seen(@last, now, other).own }
    }

    sampled = observed.sampled else continue

    // An empty reading takes a child's row of evidence up to the interval in which it ended, so
    // that a correction with that row's times covers it.
    spec earlier = readings
    for child in ended_below.get(pid) else [] {
      invariant every other: Int { micros_read(readings, other) == micros_read(earlier, other) }

      if now.processes.has(child.status.pid) { continue }  // A sample has one process for each pid.
      processes.push(describe(child.status, child.sampled else continue))
      readings.push(Reading { pid: child.status.pid, used: Usage {} })
    }

    status = observed.status
    ticks = counters.growth(@last, status).own
    age_ms = max(now.machine.uptime_ticks - status.started, 0) * ms_per_tick
    lived_ms = if counters.is_new(@last, status) { min(age_ms, elapsed_ms) } else { elapsed_ms }
    processes.push(describe(status, sampled))
    readings.push(Reading { pid, used: usage_of(ticks, sampled.memory_kib, lived_ms) })
  }

  OwnUse { processes, readings }
}

fn usage_of(ticks: Quantity, memory_kib: Quantity, held_ms: Quantity) -> Usage {
  Usage {
    cpu_micros: micros(ticks),
    memory_kib_seconds: memory_kib.mul_div(held_ms, 1000, :floor) else fail TooMuchUse {},
  }
}
