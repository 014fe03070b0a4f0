// What the meter records. A sample holds measurements and evidence, and never an assignment, so
// that assignments can be worked out again.
import json { Json }
import ./usage { Usage }

// What a process shows about whose work it's doing.
pub data Context {
  tag: Text? = none,
  open_files: List<Text> = [],
  folder: Text? = none,  // its working folder
}

pub data Process {
  pid: Int,
  started: Int,  // in ticks since boot, which tells it from others that had its pid
  parent: Int,
  name: Text,
  application: Text,  // the given application that it is, or that it descends from
  context: Context = Context {},
}

pub Process is Json

// How a process is named in reports and corrections.
pub fn Process.id(self) -> Text { "{@pid}@{@started}" }

pub data Reading { pid: Int, used: Usage }

// One interval. A sample that's read from the journal leaves out of `processes` those that are just
// as they were in the sample before it.
pub data Sample {
  from: Moment,
  until: Moment,
  elapsed_ms: Size,  // how long the machine was awake, whatever was done to its clock
  machine: Usage,    // all that the machine used, including the readings
  processes: List<Process>,
  readings: List<Reading>,
}
