// What the meter records. A sample holds measurements and evidence, and never an assignment, so
// that assignments can be worked out again.

// What a process shows about whose work it's doing.
pub data Context {
  tag: Text? = none,
  open_files: List<Text> = [],
  folder: Text? = none,  // its working folder
}
