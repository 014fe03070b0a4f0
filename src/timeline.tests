import ./corrections { Correction, Note, Period, Scope }
import ./fixtures { minute, process, three_campaigns }
import ./sample { Context, FinishedChildren }

// Returns a line for each span: its process, its minutes, its first campaign and its seconds.
fn spans_of(samples: [Sample], corrected: Corrections = Corrections.new()) -> List<Text> {
  var timeline = Timeline.new(three_campaigns(), corrected), spans = List<Span>()
  for interval in samples { spans.append(timeline.add(interval)) }
  (spans + timeline.finish()).map(span => {
    minutes = "{span.from.ms() / 60_000}-{span.until.ms() / 60_000}"
    seconds = span.used.cpu_micros / 1_000_000
    "{span.process.id()} {minutes} {span.assignment.stakes[0].campaign} {seconds}"
  })
}

test "a span ends when the evidence changes, the process ends or the recorder pauses" {
  soda = process(2, Context { folder: "/jobs/soda" })
  tea = process(2, Context { folder: "/jobs/tea" })
  reused = Process { ..tea, started: 200 }
  expect spans_of([
    minute(0, [soda, process(3, parent: 2)]),
    minute(1, [soda]),
    minute(2, [tea]),
    minute(5, [tea]),
    minute(6, [reused]),
  ])
    == [
      "3@100 0-1 soda 6", "2@100 0-2 soda 12", "2@100 2-3 tea 6", "2@100 5-6 tea 6",
      "2@200 6-7 tea 6",
    ]
}

test "a reading of an unknown process is refused" {
  expect spans_of([Sample { ..minute(0, [process(2)]), processes: [] }]) fails Refusal { .. }
  expect spans_of([minute(0, [process(2)]), minute(1, [process(3)])].map(interval => {
    Sample { ..interval, finished: [FinishedChildren { parent: 2, cpu_micros: 1, seen: [] }] }
  })) fails Refusal { .. }
}

fn correction(scope: Scope, campaign: Text) -> Correction {
  Correction { scope, campaigns: [campaign], made: Note { at: Moment.epoch(), reason: "asked" } }
}

// Three minutes of a tagged parent, its child and another application.
fn three_minutes() -> List<Sample> {
  other = Process { ..process(4), application: "ffmpeg" }
  List.filled_by(3, i => minute(i, [
    process(2, Context { tag: "soda" }),
    process(3, parent: 2),
    other,
  ]))
}

test "a correction covers just its period, and children follow it" {
  var corrected = Corrections.new()
  period = Period { from: Moment.epoch() + 1m, until: Moment.epoch() + 2m }
  scope = each(Scope { process: "2@100", period }, Scope { tag: "soda", period })
  _ = corrected.add(correction(scope, "tea"))
  expect spans_of(three_minutes(), corrected).sorted() == [
    "2@100 0-1 soda 6",
    "2@100 1-2 tea 6",
    "2@100 2-3 soda 6",
    "3@100 0-1 soda 6",
    "3@100 1-2 tea 6",
    "3@100 2-3 soda 6",
    "4@100 0-3 overhead 18",
  ]
}

test "the latest correction that stands is the one that counts" {
  var corrected = Corrections.new()
  _ = corrected.add(correction(Scope { application: "ffmpeg" }, "tea"))
  latest = corrected.add(correction(Scope { process: "4@100" }, "boots"))
  _ = corrected.add(correction(Scope { process: "4@100", application: "blender" }, "soda"))
  expect spans_of(three_minutes(), corrected)[2] == "4@100 0-3 boots 18"
  corrected.withdraw(latest, Note { at: Moment.epoch(), reason: "a slip" })
  expect spans_of(three_minutes(), corrected)[2] == "4@100 0-3 tea 18"
}

// Returns a minute in which a parent collects 1 second from its finished children.
fn collecting(number: Int, parent: Process, seen: [Process] = []) -> Sample {
  children = FinishedChildren { parent: parent.pid, cpu_micros: 1_000_000, seen }
  Sample { ..minute(number, [parent]), finished: [children] }
}

test "finished children have spans of their own, which don't break their parent's" {
  queue = process(2, Context { tag: "soda" })
  expect spans_of([
    collecting(0, queue),
    collecting(1, queue, [process(3, parent: 2)]),
    collecting(2, queue, [process(4, Context { tag: "tea" }, 2)]),
    collecting(3, queue),
    minute(4, [queue]),
    collecting(5, queue),
    minute(6, []),
  ])
    == [
      "2@100 0-2 soda 2",
      "2@100 2-3 overhead 1",
      "2@100 3-4 soda 1",
      "2@100 0-6 soda 36",
      "2@100 5-6 soda 1",
    ]
}

test "a correction of a parent or its child counts for just its period" {
  queue = process(2, Context { tag: "soda" })
  job = process(3, Context { tag: "tea" }, 2)
  (id, campaign) = each(("2@100", "tea"), ("3@100", "soda"))
  var corrected = Corrections.new()
  period = Period { from: Moment.epoch() + 1m }
  _ = corrected.add(correction(Scope { process: id, period }, campaign))
  spans = spans_of([collecting(0, queue, [job]), collecting(1, queue, [job])], corrected)
  expect spans.has("2@100 0-1 overhead 1") and spans.has("2@100 1-2 {campaign} 1")
}
