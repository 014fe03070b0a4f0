// The processes that were running in an interval, and the assignment of each.
import ./assignment { Assignment }
import ./campaigns { Catalog, overhead }
import ./corrections { Corrections, Ruling }
import ./sample { Process, Sample }

// A process's own evidence is weighed once for each time that it changes.
pub data Member { process: Process, own: Assignment?, rulings: List<Ruling> }

pub type Family { pub readonly members: Map<Int, Member> = Map() }

pub fn Family.new() -> Family { Family {} }

// Moves on to the next sample in a journal.
pub fn Family.advance(edit self, catalog: Catalog, corrected: Corrections, interval: Sample) {
  for process in interval.processes {
    own = assignment.by_own_evidence(catalog, process.context)
    @members[process.pid] = Member { process, own, rulings: corrected.rulings_on(process) }
  }

  if @members.size != interval.readings.size {
    present = Set.of(interval.readings.map(reading => reading.pid))
    @members.retain((pid, _) => present.has(pid))
  }
}

// A younger process with the parent's pid isn't the parent.
fn Family.parent_of(self, child: Process) -> read Member? {
  parent = try @members.get(child.parent)
  if parent.process.started <= child.started { parent } else { none }
}

// A correction overrules the evidence, and a later correction overrules an earlier one.
pub fn Member.direct(self, interval_end: Moment) -> read Assignment? {
  claim if not @rulings.any(ruling => ruling.period.has(interval_end)) { result == @own }
  claim every i in 0..@rulings.size {
    if @rulings[i].period.has(interval_end)
        and every j in i + 1..@rulings.size { not @rulings[j].period.has(interval_end) } {
      result == @rulings[i].assignment
    }
  }

  if @rulings.last_where(ruling => ruling.period.has(interval_end)) is some(latest) {
    return latest.assignment
  }

  try @own
}

// A process with no direct assignment follows its nearest ancestor that has one.
pub fn Family.assign(self, member: Member, interval_end: Moment) -> Assignment {
  claim if member.direct(interval_end) is some(found) {
    result == found
  } else {
    result.basis is :parent | :no_evidence
  }

  // A campaign is only ever charged on some process's evidence for it, or on a correction.
  claim if member.direct(interval_end) is none {
    every stake in result.stakes {
      stake.campaign == overhead or any _, other in @members {
        other.direct(interval_end) is some(found)
          and found.stakes.any(held => held.campaign == stake.campaign)
      }
    }
  }

  if member.direct(interval_end) is some(found) { return found }
  var pid = member.process.pid

  // The bound only matters if reused pids have made a circle of parents.
  for _ in 0..@members.size {
    ancestor = @parent_of((@members.get(pid) else break).process) else break
    if ancestor.direct(interval_end) is some(found) {
      return found.inherited(ancestor.process.name, ancestor.process.id())
    }

    pid = ancestor.process.pid
  }

  assignment.without_evidence(member.process.context)
}
