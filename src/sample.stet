// What the meter records. A sample holds measurements and evidence, and never an assignment, so
// that assignments can be worked out again.
import json { Json }
import ./usage { Quantity, Usage }

// What a process shows about whose work it's doing.
pub data Context {
  tag: Text? = none,
  open_files: List<Text> = [],
  folder: Text? = none,  // its working folder
}

pub data Process {
  pid: Int,
  started: Int,  // in ticks since boot, which tells it from others that had its pid
  parent: Int,
  name: Text,
  application: Text,  // the given application, or else tagged process, that it is or descends from
  context: Context = Context {},
}

pub Process is Json

// How a process is named in reports and corrections.
pub fn Process.id(self) -> Text { "{@pid}@{@started}" }

// So a correction for one process never moves another's use.
pub proof fn ids_differ(a: Process, b: Process) {
  claim (a.id() == b.id()) == (a.pid == b.pid and a.started == b.started)
}

pub data Reading { pid: Int, used: Usage }

// Processor time that a parent collected from its finished children, and that no sample saw. Linux
// doesn't say which of them used it.
pub data FinishedChildren {
  parent: Int,
  cpu_micros: Quantity,
  // The descendants in it that a sample did see, as they last were, and those between the parent
  // and any orphan that it adopted.
  seen: List<Process>,
}

pub FinishedChildren is Json

// One interval. A sample that's read from the journal leaves out of `processes` those that are just
// as they were in the sample before it.
pub data Sample {
  from: Moment,
  until: Moment,
  elapsed_ms: Size,  // how long the machine was awake, whatever was done to its clock
  machine: Usage,    // all that the machine used, including the readings and finished children
  processes: List<Process>,
  readings: List<Reading>,
  finished: List<FinishedChildren> = [],
}
