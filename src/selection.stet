// Decides which processes are sampled, and under which application's name.
import io
import printf

// What the decision goes by, apart from a process's tag.
pub data Candidate {
  name: Str,
  executable: Text?,
  parents_application: Str?,  // if its parent is sampled
  earlier_application: Str?,  // if it was sampled in the snapshot before
  is_recorder: Bool,
}

// Returns none if the process isn't sampled. `has_tag` has to read its environment, so that's only
// called if nothing else decides.
pub fn Candidate.application(self, given: [Text], has_tag: fn() -> Bool fails io.Error) -> Text? {
  if @matching(given) is some(name) { return name }

  // What a given application starts is that application's, even once it's an orphan.
  if @parents_application is some(name) and given.has(name) { return name }
  if @earlier_application is some(name) and given.has(name) { return name }

  // The rest goes by tags, and the recorder may well have been started from a shell that has one.
  if @is_recorder { return none }

  // A tagged process is an application too, under its own name, with all that it starts.
  if (@parents_application else @earlier_application) is some(name) { return name }
  if has_tag() { printf.replace_control_chars(@name) } else { none }
}

// Several applications may be cut to the same name, and then the executable decides.
fn Candidate.matching(self, given: [Text]) -> read Text? {
  given.first_where(one => is_cut_to(one, @name) and @executable == one)
    else given.first_where(one => is_cut_to(one, @name) or @executable == one)
}

// The kernel keeps only this much of a process's name, even if that cuts a letter in two.
const max_name_bytes = 15

fn is_cut_to(application: Str, name: Str) -> Bool {
  application.bytes.first_items(max_name_bytes).utf8_lossy() == name
}
