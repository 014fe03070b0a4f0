import ./assignment { Basis }
import ./fixtures { minute, process, three_campaigns }
import ./sample { Context }

// Returns the basis and the campaigns of the last of these processes.
fn last_of(processes: [Process]) -> (Basis, Text) {
  var family = Family.new()
  family.advance(three_campaigns(), Corrections.new(), minute(0, processes))
  found = family.assign(family.members[processes[processes.size - 1].pid], Moment.epoch())
  (found.basis, found.stakes.map(stake => stake.campaign).join("+"))
}

test "a tag comes first, then open files, then the working folder, and then the parent" {
  parent = process(2, Context { tag: "boots,tea" })
  everything = Context { tag: "soda", open_files: ["/jobs/boots/a"], folder: "/jobs/tea/b" }
  expect last_of([parent, process(3, everything, 2)]) == (:tag, "soda")
  untagged = Context { ..everything, tag: none }
  expect last_of([parent, process(3, untagged, 2)]) == (:open_files, "boots")
  only_folder = Context { ..untagged, open_files: ["/usr/share/font"] }
  expect last_of([parent, process(3, only_folder, 2)]) == (:folder, "tea")
  nothing = Context { ..only_folder, folder: "/home" }
  expect last_of([parent, process(3, nothing, 2)]) == (:parent, "boots+tea")
  expect last_of([parent, process(3, nothing)]) == (:no_evidence, "overhead")
}

test "a helper has one stake for each campaign that it has open, however many files" {
  open_files: List<Text> = ["/etc/fonts", "/jobs/boots/a", "/jobs/soda/a", "/jobs/soda/b"]
  expect last_of([process(2, Context { open_files })]) == (:open_files, "boots+soda")
}

table Tag  | text: Str        | campaigns: Str {
  repeated | "tea, soda,tea," | "soda+tea"
  mistyped | "sdoa"           | "overhead"
  partly   | "soda,zzz"       | "soda+overhead"
  internal | "overhead"       | "overhead"
  commas   | ",,"             | "overhead"
}

test "a tag that names no campaign doesn't fall back on weaker evidence" (tag: Tag) {
  expect last_of([process(2, Context { tag: tag.text, folder: "/jobs/boots" })])
    == (:tag, tag.campaigns)
}

test "a process follows its nearest ancestor that has evidence" {
  expect last_of([
    process(2, Context { tag: "soda" }),
    process(3, Context { folder: "/jobs/tea" }, 2),
    process(4, parent: 3),
    process(5, parent: 4),
  ]) == (:parent, "tea")
}

test "reused pids don't make a parent" {
  younger = Process { ..process(2, Context { tag: "soda" }), started: 101 }
  expect last_of([younger, process(3, parent: 2)]).0 == :no_evidence
  expect last_of([process(2, parent: 3), process(3, parent: 2)]).0 == :no_evidence
}

test "a parent that has ended is no longer evidence" {
  var family = Family.new()
  child = process(3, parent: 2)
  family.advance(
    three_campaigns(),
    Corrections.new(),
    minute(0, [process(2, Context { tag: "soda" }), child]),
  )
  family.advance(three_campaigns(), Corrections.new(), Sample {
    ..minute(1, [child]),
    processes: [],
  })

  expect family.assign(family.members[3], Moment.epoch()).basis == :no_evidence
}

// Returns the campaigns of a parent's finished children, of which these were seen to end.
fn finished_of(parent: Context, seen: [Context]) -> Text {
  var family = Family.new()
  family.advance(three_campaigns(), Corrections.new(), minute(0, [process(2, context: parent)]))
  children = seen.map(context => {
    Member.new(three_campaigns(), Corrections.new(), process(3, context, 2))
  })

  found = family.assign_finished(family.members[2], children, Moment.epoch())
  found.stakes.map(stake => stake.campaign).join("+")
}

test "finished children follow a parent whose campaigns they have, by any evidence" {
  helper = Context { open_files: ["/jobs/soda/a", "/jobs/boots/a"] }
  expect finished_of(helper, []) == "soda+boots"
  expect finished_of(helper, [Context {}, Context { tag: "boots,soda" }]) == "soda+boots"
  expect finished_of(Context {}, [Context {}]) == "overhead"
}

test "finished children are overhead if one had more campaigns, fewer or others" {
  parent = Context { tag: "soda,boots" }
  tag = each("soda", "soda,boots,tea", "soda,boots,zzz", "tea", "overhead")
  expect finished_of(parent, [parent, Context { tag }, parent]) == "overhead"
  expect finished_of(Context {}, [Context { tag }]) == "overhead"
}
