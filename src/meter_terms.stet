// The terms in which claims say what the meter may record. None of this is built into the program.
import ./procfs { Status }
import ./sample { FinishedChildren, Reading }
import ./snapshot { Observed, Snapshot }

pub spec fn micros_read(readings: [Reading], pid: Int) -> Int {
  readings.sum(reading => if reading.pid == pid { reading.used.cpu_micros } else { 0 })
}

pub spec fn micros_listed(finished: [FinishedChildren], pid: Int) -> Int {
  finished.sum(children => if children.parent == pid { children.cpu_micros } else { 0 })
}

pub spec data Micros { own: Int = 0, reaped: Int = 0 }

// How much a sampled process's counts are known to have grown between two snapshots.
pub spec fn micros_seen(last: Snapshot, now: Snapshot, pid: Int) -> Micros {
  observed = now.processes.get(pid) else return Micros {}
  if observed.sampled is none { return Micros {} }
  status = observed.status
  if last.processes.get(pid)?.status is some(earlier) and earlier.started == status.started {
    Micros {
      own: max(status.own_ticks - earlier.own_ticks, 0) * 10_000,
      reaped: max(status.reaped_ticks - earlier.reaped_ticks, 0) * 10_000,
    }
  } else if status.started >= last.machine.uptime_ticks {
    Micros { own: status.own_ticks * 10_000, reaped: status.reaped_ticks * 10_000 }
  } else {
    Micros {}
  }
}

// What a process collected, less all that its ended children had used at the last snapshot.
pub spec fn micros_unseen(last: Snapshot, now: Snapshot, pid: Int) -> Int {
  max(micros_seen(last, now, pid).reaped - ticks_of_ended_children(last, now, pid) * 10_000, 0)
}

pub spec fn ticks_of_ended_children(last: Snapshot, now: Snapshot, pid: Int) -> Int {
  last.processes.values()
    .sum(child => if is_ended_child(last, now, child.status, pid) { ticks_of(child) } else { 0 })
}

pub spec fn is_ended_child(last: Snapshot, now: Snapshot, child: Status, pid: Int) -> Bool {
  child.parent == pid
    and not is_running(now, child)
    and last.processes.get(pid) is some(parent)
    and is_running(now, parent.status)
}

spec fn is_running(now: Snapshot, status: Status) -> Bool {
  now.processes.get(status.pid)?.status.started == status.started
}

pub spec fn ticks_of(observed: Observed) -> Int {
  observed.status.own_ticks + observed.status.reaped_ticks
}

pub spec fn ticks_in_group(groups: Map<Int, List<Observed>>, pid: Int) -> Int {
  if groups.get(pid) is some(group) { group.sum(child => ticks_of(child)) } else { 0 }
}
