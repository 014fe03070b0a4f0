// The processes that were running in an interval, and the assignment of each.
import ./assignment { Assignment }
import ./campaigns { Catalog, overhead }
import ./sample { Process, Sample }

// A process's own evidence is weighed once for each time that it changes.
pub data Member { process: Process, own: Assignment? }

pub type Family { pub readonly members: Map<Int, Member> = Map() }

pub fn Family.new() -> Family { Family {} }

// Moves on to the next sample in a journal.
pub fn Family.advance(edit self, catalog: Catalog, interval: Sample) {
  for process in interval.processes {
    own = assignment.by_own_evidence(catalog, process.context)
    @members[process.pid] = Member { process, own }
  }

  if @members.size != interval.readings.size {
    present = Set.of(interval.readings.map(reading => reading.pid))
    @members.retain((pid, _) => present.has(pid))
  }
}

// A younger process with the parent's pid isn't the parent.
fn Family.parent_of(self, child: Process) -> read Member? {
  parent = try @members.get(child.parent)
  if parent.process.started <= child.started { parent } else { none }
}

// A process without evidence of its own follows its nearest ancestor that has some.
pub fn Family.assign(self, member: Member) -> Assignment {
  claim if member.own is some(own) { result == own } else { result.basis is :parent | :no_evidence }

  // A campaign is only ever charged on some process's evidence for it.
  claim if member.own is none {
    every stake in result.stakes {
      stake.campaign == overhead
        or any _, other in @members { points_to(other.own, stake.campaign) }
    }
  }

  if member.own is some(own) { return own }
  var pid = member.process.pid

  // The bound only matters if reused pids have made a circle of parents.
  for _ in 0..@members.size {
    ancestor = @parent_of((@members.get(pid) else break).process) else break
    if ancestor.own is some(own) {
      return own.inherited(ancestor.process.name, ancestor.process.id())
    }

    pid = ancestor.process.pid
  }

  assignment.without_evidence(member.process.context)
}

spec fn points_to(found: Assignment?, campaign: Text) -> Bool {
  found is some(known) and known.stakes.any(stake => stake.campaign == campaign)
}
