// Assigns each interval, and joins a process's intervals for as long as their assignment is the
// same.
import ./assignment { Assignment }
import ./campaigns { Catalog }
import ./corrections { Corrections }
import ./family { Family }
import ./refusal { Refusal }
import ./sample { Process, Sample }
import ./usage { TooMuchUse, Usage }

// An unbroken run of one process's intervals. `process` is as it was in the first of them.
pub data Span { process: Process, from: Moment, until: Moment, assignment: Assignment, used: Usage }

pub type Timeline { catalog: Catalog, corrected: Corrections, family: Family, open: Map<Int, Span> }

pub fn Timeline.new(take catalog: Catalog, take corrected: Corrections) -> Timeline {
  Timeline { catalog, corrected, family: Family.new(), open: Map() }
}

// Takes in the next sample, and returns the spans that it ends.
pub fn Timeline.add(edit self, interval: Sample) -> List<Span> fails Refusal | TooMuchUse {
  @family.advance(@catalog, @corrected, interval)
  var ended = List<Span>()
  for reading in interval.readings {
    member = @family.members.get(reading.pid) else fail Refusal {
      message: "the sample of {interval.until} doesn't say what process {reading.pid} is",
    }

    assignment = @family.assign(member, interval.until)
    if edit @open.get(reading.pid) is some(span)
        and span.until == interval.from
        and span.assignment == assignment
        and is_same_program(span.process, member.process) {
      span.until = interval.until
      span.used = span.used.plus(reading.used)
      continue
    }

    if @open.swap_remove(reading.pid) is some(span) { ended.push(span) }
    @open[reading.pid] = Span {
      process: member.process,
      from: interval.from,
      until: interval.until,
      assignment,
      used: reading.used,
    }
  }

  if @open.size > interval.readings.size {
    for pid in @open.keys().filter(pid => not @family.members.has(pid)) {
      ended.push(@open.swap_remove(pid) else panic("that's one of its keys"))
    }
  }

  ended
}

// Returns the spans that were still going at the last sample.
pub fn Timeline.finish(self) -> List<Span> { @open.values().sorted_by(span => span.process.pid) }

fn is_same_program(a: Process, b: Process) -> Bool {
  a.started == b.started and a.name == b.name and a.application == b.application
}
