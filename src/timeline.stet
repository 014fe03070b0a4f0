// Assigns each interval, and joins a process's intervals for as long as their assignment is the
// same.
import ./accounts { Account, Piece, Resource, in_finished, in_pieces, in_readings, recorded_in }
import ./assignment { Assignment }
import ./campaigns { Catalog }
import ./corrections { Corrections }
import ./family { Family, Member }
import ./refusal { Refusal }
import ./sample { Process, Sample }
import ./usage { TooMuchUse, Usage }

// An unbroken run of intervals, of one process or of its finished children. `process` is as it was
// in the first of them.
pub data Span { process: Process, from: Moment, until: Moment, assignment: Assignment, used: Usage }

pub spec fn total_in(spans: [Span], account: Account) -> Int {
  spans.sum(span => account.part_of(span.assignment, span.used))
}

pub type Timeline {
  pub readonly catalog: Catalog,
  pub readonly corrected: Corrections,
  family: Family,
  own: OpenSpans = OpenSpans {},
  finished: OpenSpans = OpenSpans {},
  pub readonly pieces: ProofOnly<List<Piece>> = proof_only([]),  // those of the latest sample
}
  // What's remembered of a process is never out of date.
  claim every _, member in @family.members {
    member == Member.new(@catalog, @corrected, member.process)
  }

  claim every method {
    identical(@catalog, old @catalog) and @corrected == old @corrected
  }

pub fn Timeline.new(catalog: Catalog, take corrected: Corrections) -> Timeline {
  claim result.catalog == catalog and result.corrected == old corrected
  claim every account: Account { result.pending(account) == 0 }

  Timeline { catalog: catalog.in_order(), corrected, family: Family.new() }
}

// The account's use in the spans that haven't yet been returned.
pub spec fn Timeline.pending(self, account: Account) -> Int {
  @own.total(account) + @finished.total(account)
}

// Takes in the next sample, and returns the spans that it ends.
pub fn Timeline.add(edit self, interval: Sample) -> List<Span> fails Refusal | TooMuchUse {
  // There's one piece for each reading, and then one for each total of finished children.
  claim if succeeds { @is_itemized(interval) }
  claim every resource: Resource {
    if succeeds {
      in_pieces(@pieces, resource) == recorded_in(interval, resource)
    }
  }

  // They're assigned by the evidence that each process last showed.
  claim @family.follows(old @family, interval) and @family.has_only_running(interval)

  // However they're joined into spans, no piece is lost, repeated or moved to another account.
  claim if succeeds { @has_gained_pieces(old self, result) }

  spec before = self
  @family.advance(@catalog, @corrected, interval)
  @pieces = proof_only([])
  var ended = List<Span>()
  for index, reading in interval.readings {
    invariant @pieces.size == index and @has_readings(interval, index)
    invariant @has_gained_pieces(before, ended)
    invariant every resource: Resource {
      in_pieces(@pieces, resource) == in_readings(interval.readings[..index], resource)
    }

    member = @family.members.get(reading.pid) else fail unknown_process(interval, reading.pid)
    assignment = @family.assign(member, interval.until)
    @pieces = proof_only(@pieces + [Piece { assignment, used: reading.used }])
    @own.add(interval, member.process, assignment, reading.used, edit ended)
  }

  for index, children in interval.finished {
    invariant @pieces.size == interval.readings.size + index
    invariant @has_readings(interval, interval.readings.size) and @has_finished(interval, index)
    invariant @has_gained_pieces(before, ended)
    invariant every resource: Resource {
      in_pieces(@pieces, resource)
        == in_readings(interval.readings, resource)
          + in_finished(interval.finished[..index], resource)
    }

    parent =
      @family.members.get(children.parent) else fail unknown_process(interval, children.parent)
    seen = children.seen.map(process => Member.new(@catalog, @corrected, process))
    assignment = @family.assign_finished(parent, seen, interval.until)
    used = Usage { cpu_micros: children.cpu_micros }
    @pieces = proof_only(@pieces + [Piece { assignment, used }])
    @finished.add(interval, parent.process, assignment, used, edit ended)
  }

  if @own.by_pid.size > interval.readings.size {
    @own.end_absent(@family, edit ended)
    @finished.end_absent(@family, edit ended)
  }

  ended
}

// Whether the spans have grown by just the latest sample's pieces, counting those that `ended`.
pub spec fn Timeline.has_gained_pieces(self, before: Timeline, ended: [Span]) -> Bool {
  every account: Account {
    account.is_total(
      total_in(ended, account) + @pending(account) - before.pending(account),
      @pieces,
    )
  }
}

pub spec fn Timeline.is_itemized(self, interval: Sample) -> Bool {
  @pieces.size == interval.readings.size + interval.finished.size
    and @has_readings(interval, interval.readings.size)
    and @has_finished(interval, interval.finished.size)
}

// Whether the pieces begin with this many of the sample's readings, each assigned by the rules.
spec fn Timeline.has_readings(self, interval: Sample, count: Int) -> Bool {
  every i in 0..count {
    @pieces.get(i) is some(piece)
      and interval.readings.get(i) is some(reading)
      and @family.members.get(reading.pid) is some(member)
      and piece.used == reading.used
      and piece.assignment == @family.assign(member, interval.until)
  }
}

// The same for its totals of finished children, which come after the readings.
spec fn Timeline.has_finished(self, interval: Sample, count: Int) -> Bool {
  every i in 0..count {
    @pieces.get(interval.readings.size + i) is some(piece)
      and interval.finished.get(i) is some(children)
      and @family.members.get(children.parent) is some(parent)
      and piece.used == Usage { cpu_micros: children.cpu_micros }
      and piece.assignment == @family.assign_finished(
        parent,
        children.seen.map(process => Member.new(@catalog, @corrected, process)),
        interval.until,
      )
  }
}

fn unknown_process(interval: Sample, pid: Int) -> Refusal {
  Refusal { message: "the sample of {interval.until} doesn't say what process {pid} is" }
}

// Returns the spans that haven't yet been returned.
pub fn Timeline.finish(self) -> List<Span> {
  claim every account: Account { total_in(result, account) == @pending(account) }

  (@own.by_pid.values() + @finished.by_pid.values()).sorted_by(span => span.process.pid)
}

// The latest span of each process.
type OpenSpans { by_pid: Map<Int, Span> = Map() }

spec fn OpenSpans.total(self, account: Account) -> Int { total_in(@by_pid.values(), account) }

fn OpenSpans.add(
  edit self,
  interval: Sample,
  process: Process,
  take assignment: Assignment,
  used: Usage,
  edit ended: List<Span>,
) {
  claim every account: Account {
    if succeeds {
      account.part_of(old assignment, used)
        <= total_in(ended, account)
          + @total(account)
          - total_in(old ended, account)
          - (old self).total(account)
        <= account.most_of(old assignment, used)
    }
  }

  prove every account: Account {
    account.part_of(assignment, used) <= account.most_of(assignment, used)
  }

  if edit @by_pid.get(process.pid) is some(span)
      and span.until == interval.from
      and span.assignment == assignment
      and is_same_program(span.process, process) {
    span.until = interval.until
    spec earlier = span.used
    span.used = span.used.plus(used)
    prove every account: Account {
      account.part_of(assignment, used)
        <= account.part_of(assignment, span.used) - account.part_of(assignment, earlier)
        <= account.most_of(assignment, used)
    } by {
      accounts.parts_add_up(account, assignment, earlier, used, span.used)
    }

    return
  }

  if @by_pid.swap_remove(process.pid) is some(span) { ended.push(span) }
  @by_pid[process.pid] = Span {
    process,
    from: interval.from,
    until: interval.until,
    assignment,
    used,
  }
}

fn OpenSpans.end_absent(edit self, present: Family, edit ended: List<Span>) {
  claim every account: Account {
    total_in(ended, account) + @total(account)
      == total_in(old ended, account) + (old self).total(account)
  }

  for pid in @by_pid.keys().filter(pid => not present.members.has(pid)) {
    ended.push(@by_pid.swap_remove(pid) else panic("that's one of its keys"))
  }
}

fn is_same_program(a: Process, b: Process) -> Bool {
  a.started == b.started and a.name == b.name and a.application == b.application
}
