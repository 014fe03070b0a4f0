// Assigns each interval, and joins a process's intervals for as long as their assignment is the
// same.
import ./assignment { Assignment }
import ./campaigns { Catalog }
import ./corrections { Corrections }
import ./family { Family, Member }
import ./refusal { Refusal }
import ./sample { Process, Sample }
import ./usage { TooMuchUse, Usage }

// An unbroken run of intervals, of one process or of its finished children. `process` is as it was
// in the first of them.
pub data Span { process: Process, from: Moment, until: Moment, assignment: Assignment, used: Usage }

pub type Timeline {
  catalog: Catalog,
  corrected: Corrections,
  family: Family,
  own: OpenSpans = OpenSpans {},
  finished: OpenSpans = OpenSpans {},
}
  // What's remembered of a process is never out of date.
  claim every _, member in @family.members {
    member == Member.new(@catalog, @corrected, member.process)
  }

pub fn Timeline.new(take catalog: Catalog, take corrected: Corrections) -> Timeline {
  Timeline { catalog, corrected, family: Family.new() }
}

// Takes in the next sample, and returns the spans that it ends.
pub fn Timeline.add(edit self, interval: Sample) -> List<Span> fails Refusal | TooMuchUse {
  @family.advance(@catalog, @corrected, interval)
  var ended = List<Span>()
  for reading in interval.readings {
    member = @family.members.get(reading.pid) else fail unknown_process(interval, reading.pid)
    assignment = @family.assign(member, interval.until)
    @own.add(interval, member.process, assignment, reading.used, edit ended)
  }

  for children in interval.finished {
    parent =
      @family.members.get(children.parent) else fail unknown_process(interval, children.parent)
    seen = children.seen.map(process => Member.new(@catalog, @corrected, process))
    assignment = @family.assign_finished(parent, seen, interval.until)
    used = Usage { cpu_micros: children.cpu_micros }
    @finished.add(interval, parent.process, assignment, used, edit ended)
  }

  if @own.by_pid.size > interval.readings.size {
    @own.end_absent(@family, edit ended)
    @finished.end_absent(@family, edit ended)
  }

  ended
}

fn unknown_process(interval: Sample, pid: Int) -> Refusal {
  Refusal { message: "the sample of {interval.until} doesn't say what process {pid} is" }
}

// Returns the spans that haven't yet been returned.
pub fn Timeline.finish(self) -> List<Span> {
  (@own.by_pid.values() + @finished.by_pid.values()).sorted_by(span => span.process.pid)
}

// The latest span of each process.
type OpenSpans { by_pid: Map<Int, Span> = Map() }

fn OpenSpans.add(
  edit self,
  interval: Sample,
  process: Process,
  take assignment: Assignment,
  used: Usage,
  edit ended: List<Span>,
) {
  if edit @by_pid.get(process.pid) is some(span)
      and span.until == interval.from
      and span.assignment == assignment
      and is_same_program(span.process, process) {
    span.until = interval.until
    span.used = span.used.plus(used)
    return
  }

  if @by_pid.swap_remove(process.pid) is some(span) { ended.push(span) }
  @by_pid[process.pid] = Span {
    process,
    from: interval.from,
    until: interval.until,
    assignment,
    used,
  }
}

fn OpenSpans.end_absent(edit self, present: Family, edit ended: List<Span>) {
  for pid in @by_pid.keys().filter(pid => not present.members.has(pid)) {
    ended.push(@by_pid.swap_remove(pid) else panic("that's one of its keys"))
  }
}

fn is_same_program(a: Process, b: Process) -> Bool {
  a.started == b.started and a.name == b.name and a.application == b.application
}
