// The processes that were running in an interval, and the assignment of each.
part proofs/family

import ./assignment { Assignment }
import ./campaigns { Catalog, overhead }
import ./corrections { Corrections, Ruling }
import ./sample { Process, Sample }

// A process's own evidence is weighed once for each time that it changes.
pub data Member { process: Process, own: Assignment?, rulings: List<Ruling> }

pub fn Member.new(catalog: Catalog, corrected: Corrections, process: Process) -> Member {
  claim result.process == process

  // The latest correction that applies decides. If none does, the process's own evidence stands.
  claim every interval_end: Moment {
    if corrected.in_force(process, interval_end) is some(correction) {
      result.direct(interval_end) is some(found)
        and found.basis == :correction
        and found.campaigns() == correction.campaigns
    } else {
      result.direct(interval_end) == assignment.by_own_evidence(catalog, process.context)
    }
  }

  own = assignment.by_own_evidence(catalog, process.context)
  Member { process, own, rulings: corrected.rulings_on(process) }
}

pub type Family { pub readonly members: Map<Int, Member> = Map() }
  claim every pid, member in @members { member.process.pid == pid }

pub fn Family.new() -> Family { Family {} }

// Moves on to the next sample in a journal.
pub fn Family.advance(edit self, catalog: Catalog, corrected: Corrections, interval: Sample) {
  // Each process has the evidence that it last showed.
  claim @follows(old self, interval)
  claim every pid, member in @members {
    if interval.processes.last_where(process => process.pid == pid) is some(latest) {
      member == Member.new(catalog, corrected, latest)
    } else {
      (old @members).get(pid) == member
    }
  }

  // None that's running is forgotten, and none that has ended stays on as somebody's parent.
  claim every reading in interval.readings {
    @members.has(reading.pid)
      == ((old @members).has(reading.pid)
        or interval.processes.any(process => process.pid == reading.pid))
  }

  claim @has_only_running(interval)

  for process in interval.processes {
    @members[process.pid] = Member.new(catalog, corrected, process)
  }

  if @members.size != interval.readings.size {
    present = Set.of(interval.readings.map(reading => reading.pid))
    @members.retain((pid, _) => present.has(pid))
  }

  prove if @has_each_once(interval) { @has_only_running(interval) } by {
    pigeonhole(interval.readings, reading => reading.pid, @members.keys())
  }
}

pub spec fn Family.has_only_running(self, interval: Sample) -> Bool {
  if @has_each_once(interval) {
    every pid, _ in @members { interval.readings.any(reading => reading.pid == pid) }
  }
}

// Whether the sample's readings are of different processes, all of them known, as the meter's are.
spec fn Family.has_each_once(self, interval: Sample) -> Bool {
  interval.readings.all_distinct(reading => reading.pid)
    and every reading in interval.readings { @members.has(reading.pid) }
}

// Whether each process is as the sample describes it, or if it doesn't, as it was `earlier`.
pub spec fn Family.follows(self, earlier: Family, interval: Sample) -> Bool {
  every pid, member in @members {
    if interval.processes.last_where(process => process.pid == pid) is some(latest) {
      member.process == latest
    } else {
      earlier.members.get(pid)?.process == member.process
    }
  }
}

// A younger process with the parent's pid isn't the parent.
fn Family.parent_of(self, child: Process) -> read Member? {
  parent = try @members.get(child.parent)
  if parent.process.started <= child.started { parent } else { none }
}

// A correction overrules the evidence, and a later correction overrules an earlier one.
pub fn Member.direct(self, interval_end: Moment) -> read Assignment? {
  claim if not @rulings.any(ruling => ruling.period.has(interval_end)) { result == @own }
  claim every i in 0..@rulings.size {
    if @rulings[i].period.has(interval_end)
        and every j in i + 1..@rulings.size { not @rulings[j].period.has(interval_end) } {
      result == @rulings[i].assignment
    }
  }

  if @rulings.last_where(ruling => ruling.period.has(interval_end)) is some(latest) {
    return latest.assignment
  }

  try @own
}

// A process with no direct assignment follows its nearest ancestor that has one.
pub fn Family.assign(self, member: Member, interval_end: Moment) -> Assignment {
  claim if member.direct(interval_end) is some(found) {
    result == found
  } else {
    result.basis is :parent | :no_evidence
  }

  // It has just the campaigns of the nearest, however distant that is.
  claim every generations: Generations {
    if member.direct(interval_end) is none
        and @held_above(member, generations, interval_end) is some(found)
        and @is_silent(member, generations - 1, interval_end) {
      result.basis == :parent and result.campaigns() == found.campaigns()
    }
  }

  claim if member.direct(interval_end) is none and every generations: Generations {
    @held_above(member, generations, interval_end) is none
  } {
    result.basis == :no_evidence and result.campaigns() == [overhead]
  }

  // A campaign is only ever charged on some process's evidence for it, or on a correction.
  claim if member.direct(interval_end) is none {
    every stake in result.stakes {
      stake.campaign == overhead or any _, other in @members {
        other.direct(interval_end) is some(found)
          and found.stakes.any(held => held.campaign == stake.campaign)
      }
    }
  }

  if member.direct(interval_end) is some(found) { return found }
  var pid = member.process.pid

  // The bound only matters if reused pids have made a circle of parents.
  for passed in 0..@members.size {
    invariant identical(@members.get(pid), @ancestor(member, passed))
    invariant @is_silent(member, passed, interval_end)

    proof has_no_gaps(self, member, passed + 1)
    ancestor = @parent_of((@members.get(pid) else break).process) else break
    if ancestor.direct(interval_end) is some(found) {
      prove @held_above(member, passed + 1, interval_end) == found
      return found.inherited(ancestor.process.name, ancestor.process.id())
    }

    pid = ancestor.process.pid
  }

  proof search_is_complete(self, member, interval_end)
  assignment.without_evidence(member.process.context)
}

type Generations = Int where it >= 1

// Generation 0 is the process itself, 1 is its parent, and so on.
spec fn Family.ancestor(self, member: Member, generations: Int) -> Member? {
  claim if result is some(found) { identical(@members.get(found.process.pid), result) }

  if generations <= 0 { return @members.get(member.process.pid) }
  child = (try @ancestor(member, generations - 1)).process
  parent = try @members.get(child.parent)
  if parent.process.started <= child.started { parent } else { none }
}

// The direct assignment of the ancestor that's this many generations up.
spec fn Family.held_above(
  self,
  member: Member,
  generations: Int,
  interval_end: Moment,
) -> Assignment? {
  (try @ancestor(member, generations)).direct(interval_end)
}

// Whether no ancestor within this many generations has a direct assignment.
spec fn Family.is_silent(self, member: Member, generations: Int, interval_end: Moment) -> Bool {
  every nearer in 1..=generations { @held_above(member, nearer, interval_end) is none }
}

// Finished children's time is assigned as their parent is, provided that all of them that were
// `seen` have just its campaigns. One with no direct assignment has those of an ancestor, which is
// the parent or another of them, so it can't be the only one that differs.
pub fn Family.assign_finished(
  self,
  parent: Member,
  seen: [Member],
  interval_end: Moment,
) -> Assignment {
  claim result.basis == :finished_children
  claim if seen.all(child => agrees(child, @assign(parent, interval_end), interval_end)) {
    result.stakes.map(stake => stake.campaign)
      == @assign(parent, interval_end).stakes.map(stake => stake.campaign)
  } else {
    result.stakes.all(stake => stake.campaign == overhead)
  }

  // No client pays for time that may be a job's whose evidence doesn't name that client's campaign.
  claim every stake in result.stakes {
    every child in seen {
      if stake.campaign != overhead and child.direct(interval_end) is some(found) {
        found.stakes.any(held => held.campaign == stake.campaign)
      }
    }
  }

  assigned = @assign(parent, interval_end)
  for child in seen {
    if child.direct(interval_end) is some(found) and not found.has_same_campaigns(assigned) {
      return assignment.for_mixed_children(parent.process.name, child.process.id())
    }
  }

  assigned.for_finished_children(parent.process.name)
}

spec fn agrees(child: Member, parent: Assignment, interval_end: Moment) -> Bool {
  if child.direct(interval_end) is some(found) {
    is_among(found, parent) and is_among(parent, found)
  } else {
    true
  }
}

spec fn is_among(part: Assignment, whole: Assignment) -> Bool {
  every stake in part.stakes {
    any other in whole.stakes { other.campaign == stake.campaign }
  }
}
