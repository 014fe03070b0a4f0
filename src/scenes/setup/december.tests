// December 2026, the month of the owner's examples.
import server/scenarios { write_file }
import ./books { output_of, with_campaigns }

const december_lines: List<Text> = [
  `=f8658c68 {"from": "2026-12-01T09:00:00Z", "until": "2026-12-01T09:00:10Z", "elapsed_ms": 10000, "machine": {"cpu_micros": 10000000, "memory_kib_seconds": 36864000}, "processes": [{"pid": 101, "started": 101, "parent": 1, "name": "blender", "application": "blender", "context": {"open_files": [], "tag": "soda"}}, {"pid": 102, "started": 102, "parent": 1, "name": "blender", "application": "blender", "context": {"open_files": [], "folder": "/jobs/boots"}}, {"pid": 103, "started": 103, "parent": 1, "name": "ffmpeg", "application": "ffmpeg", "context": {"open_files": ["/jobs/boots/b.mov", "/jobs/soda/a.mov"]}}, {"pid": 104, "started": 104, "parent": 1, "name": "blender", "application": "blender", "context": {"open_files": [], "tag": "cola"}}], "readings": [[101, 2000000, 7372800], [102, 1000000, 11059200], [103, 4000000, 7372800], [104, 1000000, 3686400]], "finished": []}`,
  `+fcd11d36 {"from": "2026-12-01T09:00:10Z", "until": "2026-12-01T09:00:20Z", "elapsed_ms": 10000, "machine": {"cpu_micros": 10000000, "memory_kib_seconds": 36864000}, "processes": [], "readings": [[101, 2000000, 7372800], [102, 1000000, 11059200], [103, 4000000, 7372800], [104, 1000000, 3686400]], "finished": []}`,
]

// Twenty seconds of a render for each of soda, boots and cola, and a helper for the first two.
pub fn with_december(scene: fn()) {
  with_campaigns(() => {
    _ = output_of("campaign cola --client Fizz")
    write_file("books/2026-12/2026-12-01.samples", december_lines.join("\n") + "\n")
    scene()
  })
}
