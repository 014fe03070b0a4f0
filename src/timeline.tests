import ./fixtures { minute, process, three_campaigns }
import ./sample { Context }

// Returns a line for each span: its process, its minutes, its first campaign and its seconds.
fn spans_of(samples: [Sample]) -> List<Text> {
  var timeline = Timeline.new(three_campaigns()), spans = List<Span>()
  for interval in samples { spans.append(timeline.add(interval)) }
  (spans + timeline.finish()).map(span => {
    minutes = "{span.from.ms() / 60_000}-{span.until.ms() / 60_000}"
    seconds = span.used.cpu_micros / 1_000_000
    "{span.process.id()} {minutes} {span.assignment.stakes[0].campaign} {seconds}"
  })
}

test "a span ends when the evidence changes, the process ends or the recorder pauses" {
  soda = process(2, Context { folder: "/jobs/soda" })
  tea = process(2, Context { folder: "/jobs/tea" })
  reused = Process { ..tea, started: 200 }
  expect spans_of([
    minute(0, [soda, process(3, parent: 2)]),
    minute(1, [soda]),
    minute(2, [tea]),
    minute(5, [tea]),
    minute(6, [reused]),
  ])
    == [
      "3@100 0-1 soda 6", "2@100 0-2 soda 12", "2@100 2-3 tea 6", "2@100 5-6 tea 6",
      "2@200 6-7 tea 6",
    ]
}

test "a reading of an unknown process is refused" {
  expect spans_of([Sample { ..minute(0, [process(2)]), processes: [] }]) fails Refusal { .. }
}
