// Traces the time of finished children to the parents that collected it.
//
// When a parent waits for a child, Linux adds the child's whole life to the parent's count of
// reaped time. That's the only trace of a child's last moments, and of a child that came and went
// between snapshots. But it also repeats all that was already recorded for the child, which has to
// be taken off. Nobody can know which child used what's left, so it's recorded apart from any
// process's own time.
import ./counters { micros }
import ./meter_terms {
  is_ended_child, micros_listed, micros_unseen, ticks_in_group, ticks_of, ticks_of_ended_children,
}
import ./procfs { Status }
import ./sample { FinishedChildren, Process }
import ./snapshot { Observed, Snapshot, describe }
import ./usage { Quantity }

// The processes that ended in an interval, by the pid of their nearest ancestor that didn't.
pub type EndedByReaper = Map<Int, List<Observed>>

pub fn ended_by_reaper(last: Snapshot, now: Snapshot) -> EndedByReaper {
  claim every pid: Int {
    ticks_in_group(result, pid) >= ticks_of_ended_children(last, now, pid)
  }

  var groups = Map<Int, List<Observed>>()
  spec var done = 0
  for _, observed in last.processes {
    invariant done + _rest.size() == last.processes.size
    invariant every reaper: Int {
      ticks_in_group(groups, reaper)
        >= last.processes.values()[..done]
          .sum(child => if is_ended_child(last, now, child.status, reaper) {
            ticks_of(child)
          } else {
            0
          })
    }

    spec done += 1
    if now.find(observed.status) is not none { continue }
    var pid = observed.status.parent

    // A snapshot isn't taken in an instant, so reused pids could make a circle of parents.
    spec before = groups
    for passed in 0..last.processes.size {
      invariant identical(groups, before)
      invariant if passed == 0 {
        pid == observed.status.parent
      } else {
        not is_ended_child(last, now, observed.status, observed.status.parent)
      }

      ancestor = last.processes.get(pid) else break
      if now.find(ancestor.status) is not none {
        groups.get_or_insert(pid, []).push(observed)
        break
      }

      pid = ancestor.status.parent
    }
  }

  groups
}

pub type Tracer { awaited_by_pid: Map<Int, Awaited> }

// A child can be reaped just after its parent is read. This is what a parent's count may not yet
// show. What doesn't arrive by the next snapshot never will.
data Awaited {
  ticks: Quantity = 0,       // those that were recorded
  seen: List<Process> = [],  // the descendants that the next total may be for
}

pub fn Tracer.new() -> Tracer { Tracer { awaited_by_pid: Map() } }

// Returns an interval's total for each sampled parent that collected time which no sample saw.
pub fn Tracer.advance(
  edit self,
  last: Snapshot,
  now: Snapshot,
  ended_below: EndedByReaper,
) -> List<FinishedChildren> {
  proved require now.is_by_pid()
  proved require every pid: Int {
    ticks_in_group(ended_below, pid) >= ticks_of_ended_children(last, now, pid)
  }

  claim every pid: Int {
    if succeeds { micros_listed(result, pid) <= micros_unseen(last, now, pid) }
  }

  var finished = List<FinishedChildren>(), awaited_by_pid = Map<Int, Awaited>()
  for pid, observed in now.processes {
    invariant every other: Int {
      micros_listed(finished, other)
        <= if _rest.has(other) { 0 } else { micros_unseen(last, now, other) }
    }

    if observed.sampled is none { continue }
    ended = ended_below.get(pid) else []
    reaped = counters.growth(last, observed.status).reaped
    Collected { total, awaited } = @collect(last, observed.status, reaped, ended, now.vanished)
    if total.cpu_micros > 0 { finished.push(total) }
    awaited_by_pid[pid] = awaited
  }

  @find_orphans(last, now, ended_below, edit finished, edit awaited_by_pid)
  @awaited_by_pid = awaited_by_pid
  finished
}

// A parent's total for an interval, and what it awaits afterward.
data Collected { total: FinishedChildren, awaited: Awaited }

// `reaped` is how much the parent's count grew in the interval.
fn Tracer.collect(
  self,
  last: Snapshot,
  parent: Status,
  reaped: Quantity,
  ended: [Observed],
  vanished: Set<Int>,
) -> Collected {
  claim if succeeds {
    result.total.parent == parent.pid
      and result.total.cpu_micros <= max(reaped - ended.sum(child => ticks_of(child)), 0) * 10_000
  }

  awaited = @awaited_by(last, parent)
  recorded = ended.sum(child => @accounted_for(last, child.status))
  Settlement { unrecorded, newly_awaited } = settle(reaped, awaited.ticks, recorded)
  newly_ended = ended.filter_map(child => describe(child.status, try child.sampled))
    + ended.flat_map(child => @awaited_by(last, child.status).seen)
  seen = awaited.seen + newly_ended

  // If one ended during the snapshot, the count may only seem to show it, because others' time has
  // filled its place. So time of any of them may turn up in the next total.
  is_in_doubt = ended.any(child => vanished.has(child.status.pid))
  Collected {
    total: FinishedChildren { parent: parent.pid, cpu_micros: micros(unrecorded), seen },
    awaited: Awaited {
      ticks: newly_awaited,
      seen: if is_in_doubt { seen } else if newly_awaited > 0 { newly_ended } else { [] },
    },
  }
}

data Settlement {
  unrecorded: Quantity = 0,     // the ticks that arrived, and that no sample has
  newly_awaited: Quantity = 0,  // the ticks that samples have, and that didn't arrive
}

// Compares the ticks that a parent has `reaped` with those that it `awaited` from the interval
// before, and those that were `recorded` for its newly ended children.
fn settle(reaped: Quantity, awaited: Quantity, recorded: Quantity) -> Settlement {
  claim result.unrecorded == max(reaped - awaited - recorded, 0)
  claim result.newly_awaited == min(max(awaited + recorded - reaped, 0), recorded)

  // What was awaited comes off first, and any of that which is still missing is given up.
  fresh = max(reaped - awaited, 0)
  if fresh >= recorded {
    Settlement { unrecorded: fresh - recorded }
  } else {
    Settlement { newly_awaited: recorded - fresh }
  }
}

// An orphan isn't collected by its nearest living ancestor if a more distant one adopts orphans.
// Linux doesn't say which do. So recorded time that's missing from the nearest one's count is taken
// off the first total above it that's large enough to have it.
fn Tracer.find_orphans(
  self,
  last: Snapshot,
  now: Snapshot,
  ended_below: EndedByReaper,
  edit finished: List<FinishedChildren>,
  edit awaited_by_pid: Map<Int, Awaited>,
) {
  claim every pid: Int {
    micros_listed(finished, pid) <= micros_listed(old finished, pid)
  }

  for pid, ended in ended_below {
    edit awaited = awaited_by_pid.get(pid) else continue

    // One that ended during the snapshot may yet arrive here.
    if ended.any(child => now.vanished.has(child.status.pid)) { continue }
    var below = now.processes[pid]
    orphans = ended.filter(child => child.status.parent != pid or below.status.is_zombie)
    missing = min(awaited.ticks, orphans.sum(child => @accounted_for(last, child.status)))
    if missing == 0 { continue }

    // The processes that are passed on the way up may be what gave the orphans their campaigns.
    var seen = copy awaited.seen
    for _ in 0..now.processes.size {
      seen.push(describe(below.status, below.sampled else break))
      if take_off(edit finished, below.status.parent, micros(missing), seen) {
        awaited.ticks -= missing
        if awaited.ticks == 0 { awaited.seen = [] }
        break
      }

      below = now.processes.get(below.status.parent) else break
    }
  }
}

// Takes the recorded time of those that were `seen` off a parent's total, if it has that much.
fn take_off(
  edit finished: List<FinishedChildren>,
  parent: Int,
  recorded: Quantity,
  seen: [Process],
) -> Bool {
  claim every pid: Int {
    micros_listed(finished, pid) <= micros_listed(old finished, pid)
  }

  at = finished.find_where(total => total.parent == parent and total.cpu_micros >= recorded)
    else return false
  finished[at].cpu_micros -= recorded
  finished[at].seen.extend(seen)
  if finished[at].cpu_micros == 0 { _ = finished.remove(at) }
  true
}

fn Tracer.awaited_by(self, last: Snapshot, parent: Status) -> Awaited {
  if last.find(parent) is none {
    Awaited {}
  } else {
    @awaited_by_pid.get(parent.pid) else Awaited {}
  }
}

// Returns the ticks of an ended process that were recorded, or that came before the meter started.
fn Tracer.accounted_for(self, last: Snapshot, ended: Status) -> Quantity {
  ended.own_ticks + ended.reaped_ticks + @awaited_by(last, ended).ticks
}
