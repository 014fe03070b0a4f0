// Works out what was used between two snapshots.
//
// When a parent waits for a child, Linux adds the child's whole life to the parent's count of
// reaped time. That's the only trace of a child's last moments, and of a child that came and went
// between snapshots. But it also repeats all that was already recorded for the child, which has to
// be taken off. Nobody can know which child used what's left, so it's recorded apart from any
// process's own time.
import ./counters { micros }
import ./meter_terms {
  is_ended_child, micros_listed, micros_read, micros_seen, micros_unseen, ticks_in_group, ticks_of,
  ticks_of_ended_children,
}
import ./procfs { Status }
import ./sample { FinishedChildren, Process, Reading, Sample }
import ./snapshot { Observed, Snapshot, Sampled }
import ./usage { Quantity, TooMuchUse, Usage }

pub type Meter { pub readonly last: Snapshot, awaited: Map<Int, Awaited> = Map() }

// A child can be reaped just after its parent is read. This is what a parent's count may not yet
// show. What doesn't arrive by the next snapshot never will.
data Awaited {
  ticks: Quantity = 0,       // those that were recorded
  seen: List<Process> = [],  // the descendants that the next total may be for
}

pub fn Meter.new(take first: Snapshot) -> Meter { Meter { last: first } }

pub fn Meter.advance(edit self, take now: Snapshot) -> Sample {
  proved require now.is_by_pid()

  // Each interval begins where the last one ended, so none is skipped or measured twice.
  claim if succeeds {
    result.from == old @last.at and result.until == @last.at and identical(@last, old now)
  }

  // A process's readings have just the growth in its own count, and nothing of its children's.
  claim every pid: Int {
    if succeeds {
      micros_read(result.readings, pid) == micros_seen(old @last, old now, pid).own
    }
  }

  // What's listed for its finished children leaves out all that they had used when last seen.
  claim every pid: Int {
    if succeeds {
      micros_listed(result.finished, pid) <= micros_unseen(old @last, old now, pid)
    }
  }

  elapsed_ms = Size((now.awake - @last.awake).ms())
  ended_below = @ended_by_reaper(now)
  var processes = List<Process>(), readings = List<Reading>()
  var finished = List<FinishedChildren>(), awaited = Map<Int, Awaited>()
  for pid, observed in now.processes {
    invariant every other: Int {
      micros_read(readings, other)
        == if _rest.has(other) { 0 } else { micros_seen(@last, now, other).own }
    }

    invariant every other: Int {
      micros_listed(finished, other)
        <= if _rest.has(other) { 0 } else { micros_unseen(@last, now, other) }
    }

    sampled = observed.sampled else continue
    ended = ended_below.get(pid) else []
    growth = counters.growth(@last, observed.status)
    collected = @collect(observed.status, growth.reaped, ended, now.vanished)
    if collected.total.cpu_micros > 0 { finished.push(collected.total) }
    awaited[pid] = collected.awaited

    // An empty reading takes a child's row of evidence up to the interval in which it ended, so
    // that a correction with that row's times covers it.
    spec earlier = readings
    for child in ended {
      invariant every other: Int { micros_read(readings, other) == micros_read(earlier, other) }

      if now.processes.has(child.status.pid) { continue }  // A sample has one process for each pid.
      processes.push(describe(child.status, child.sampled else continue))
      readings.push(Reading { pid: child.status.pid, used: Usage {} })
    }

    age_ms = max(now.machine.uptime_ticks - observed.status.started, 0) * ms_per_tick
    lived_ms = if counters.is_new(@last, observed.status) {
      min(age_ms, elapsed_ms)
    } else {
      elapsed_ms
    }

    processes.push(describe(observed.status, sampled))
    readings.push(Reading { pid, used: usage_of(growth.own, sampled.memory_kib, lived_ms) })
  }

  @find_orphans(now, ended_below, edit finished, edit awaited)
  busy_ticks = counters.increase(@last.machine.busy_ticks, now.machine.busy_ticks)
  machine = usage_of(busy_ticks, now.machine.used_kib, elapsed_ms)
  interval = Sample {
    from: @last.at,
    until: now.at,
    elapsed_ms,
    machine,
    processes,
    readings,
    finished,
  }

  self = Meter { last: now, awaited }
  interval
}

const ms_per_tick = procfs.micros_per_tick / 1000

// A parent's total for an interval, and what it awaits afterward.
data Collected { total: FinishedChildren, awaited: Awaited }

// `reaped` is how much the parent's count grew in the interval.
fn Meter.collect(
  self,
  parent: Status,
  reaped: Quantity,
  ended: [Observed],
  vanished: Set<Int>,
) -> Collected {
  claim if succeeds {
    result.total.parent == parent.pid
      and result.total.cpu_micros <= max(reaped - ended.sum(child => ticks_of(child)), 0) * 10_000
  }

  awaited = @awaited_by(parent)
  recorded = ended.sum(child => @accounted_for(child.status))
  Settlement { unrecorded, newly_awaited } = settle(reaped, awaited.ticks, recorded)
  newly_ended = ended.filter_map(child => describe(child.status, try child.sampled))
    + ended.flat_map(child => @awaited_by(child.status).seen)
  seen = awaited.seen + newly_ended

  // If one ended during the snapshot, the count may only seem to show it, because others' time has
  // filled its place. So time of any of them may turn up in the next total.
  is_in_doubt = ended.any(child => vanished.has(child.status.pid))
  Collected {
    total: FinishedChildren { parent: parent.pid, cpu_micros: micros(unrecorded), seen },
    awaited: Awaited {
      ticks: newly_awaited,
      seen: if is_in_doubt { seen } else if newly_awaited > 0 { newly_ended } else { [] },
    },
  }
}

data Settlement {
  unrecorded: Quantity = 0,     // the ticks that arrived, and that no sample has
  newly_awaited: Quantity = 0,  // the ticks that samples have, and that didn't arrive
}

// Compares the ticks that a parent has `reaped` with those that it `awaited` from the interval
// before, and those that were `recorded` for its newly ended children.
fn settle(reaped: Quantity, awaited: Quantity, recorded: Quantity) -> Settlement {
  claim result.unrecorded == max(reaped - awaited - recorded, 0)
  claim result.newly_awaited == min(max(awaited + recorded - reaped, 0), recorded)

  // What was awaited comes off first, and any of that which is still missing is given up.
  fresh = max(reaped - awaited, 0)
  if fresh >= recorded {
    Settlement { unrecorded: fresh - recorded }
  } else {
    Settlement { newly_awaited: recorded - fresh }
  }
}

// An orphan isn't collected by its nearest living ancestor if a more distant one adopts orphans.
// Linux doesn't say which do. So recorded time that's missing from the nearest one's count is taken
// off the first total above it that's large enough to have it.
fn Meter.find_orphans(
  self,
  now: Snapshot,
  ended_below: Map<Int, List<Observed>>,
  edit finished: List<FinishedChildren>,
  edit awaited_by_pid: Map<Int, Awaited>,
) {
  claim every pid: Int {
    micros_listed(finished, pid) <= micros_listed(old finished, pid)
  }

  for pid, ended in ended_below {
    edit awaited = awaited_by_pid.get(pid) else continue

    // One that ended during the snapshot may yet arrive here.
    if ended.any(child => now.vanished.has(child.status.pid)) { continue }
    var below = now.processes[pid]
    orphans = ended.filter(child => child.status.parent != pid or below.status.is_zombie)
    missing = min(awaited.ticks, orphans.sum(child => @accounted_for(child.status)))
    if missing == 0 { continue }

    // The processes that are passed on the way up may be what gave the orphans their campaigns.
    var seen = copy awaited.seen
    for _ in 0..now.processes.size {
      seen.push(describe(below.status, below.sampled else break))
      if take_off(edit finished, below.status.parent, micros(missing), seen) {
        awaited.ticks -= missing
        if awaited.ticks == 0 { awaited.seen = [] }
        break
      }

      below = now.processes.get(below.status.parent) else break
    }
  }
}

// Takes the recorded time of those that were `seen` off a parent's total, if it has that much.
fn take_off(
  edit finished: List<FinishedChildren>,
  parent: Int,
  recorded: Quantity,
  seen: [Process],
) -> Bool {
  claim every pid: Int {
    micros_listed(finished, pid) <= micros_listed(old finished, pid)
  }

  at = finished.find_where(total => total.parent == parent and total.cpu_micros >= recorded)
    else return false
  finished[at].cpu_micros -= recorded
  finished[at].seen.extend(seen)
  if finished[at].cpu_micros == 0 { _ = finished.remove(at) }
  true
}

fn Meter.awaited_by(self, parent: Status) -> Awaited {
  if @last.find(parent) is none { Awaited {} } else { @awaited.get(parent.pid) else Awaited {} }
}

// Returns the ticks of an ended process that were recorded, or that came before the meter started.
fn Meter.accounted_for(self, ended: Status) -> Quantity {
  ended.own_ticks + ended.reaped_ticks + @awaited_by(ended).ticks
}

// Groups the processes that have ended by the pid of their nearest ancestor that hasn't.
fn Meter.ended_by_reaper(self, now: Snapshot) -> Map<Int, List<Observed>> {
  claim every pid: Int {
    ticks_in_group(result, pid) >= ticks_of_ended_children(@last, now, pid)
  }

  var groups = Map<Int, List<Observed>>()
  spec var done = 0
  for _, observed in @last.processes {
    invariant done + _rest.size() == @last.processes.size
    invariant every reaper: Int {
      ticks_in_group(groups, reaper)
        >= @last.processes.values()[..done]
          .sum(child => if is_ended_child(@last, now, child.status, reaper) {
            ticks_of(child)
          } else {
            0
          })
    }

    spec done += 1
    if now.find(observed.status) is not none { continue }
    var pid = observed.status.parent

    // A snapshot isn't taken in an instant, so reused pids could make a circle of parents.
    spec before = groups
    for passed in 0..@last.processes.size {
      invariant identical(groups, before)
      invariant if passed == 0 {
        pid == observed.status.parent
      } else {
        not is_ended_child(@last, now, observed.status, observed.status.parent)
      }

      ancestor = @last.processes.get(pid) else break
      if now.find(ancestor.status) is not none {
        groups.get_or_insert(pid, []).push(observed)
        break
      }

      pid = ancestor.status.parent
    }
  }

  groups
}

fn describe(status: Status, sampled: Sampled) -> Process {
  Process {
    pid: status.pid,
    started: status.started,
    parent: status.parent,
    name: status.name,
    application: sampled.application,
    context: sampled.context,
  }
}

fn usage_of(ticks: Quantity, memory_kib: Quantity, held_ms: Quantity) -> Usage {
  Usage {
    cpu_micros: micros(ticks),
    memory_kib_seconds: memory_kib.mul_div(held_ms, 1000, :floor) else fail TooMuchUse {},
  }
}
