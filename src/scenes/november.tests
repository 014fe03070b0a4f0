// November 2026, an example of the owner's that takes several rules through one ledger.
import server/scenarios { read_file, run_command, write_file }
import ./setup/books { expect_refusal, output_of, with_campaigns }

const november_file = "books/2026-11/2026-11-02.samples"

const november_lines: List<Text> = [
  `=3f8bdf47 {"from": "2026-11-02T09:00:00Z", "until": "2026-11-02T09:00:10Z", "elapsed_ms": 10000, "machine": {"cpu_micros": 10000000, "memory_kib_seconds": 36864000}, "processes": [{"pid": 200, "started": 200, "parent": 1, "name": "queue", "application": "queue", "context": {"open_files": [], "folder": "/jobs/boots"}}, {"pid": 201, "started": 201, "parent": 200, "name": "denoise", "application": "queue", "context": {"open_files": [], "folder": "/srv"}}, {"pid": 202, "started": 202, "parent": 1, "name": "blender", "application": "blender", "context": {"open_files": [], "tag": "soda,sdoa", "folder": "/jobs/boots"}}, {"pid": 203, "started": 203, "parent": 1, "name": "ffmpeg", "application": "ffmpeg", "context": {"open_files": ["/jobs/soda/diet/a.mov"], "folder": "/jobs/soda"}}], "readings": [[200, 1000000, 3686400], [201, 2000000, 7372800], [202, 2000000, 7372800], [203, 1000000, 3686400]], "finished": [{"parent": 200, "cpu_micros": 1000000, "seen": []}]}`,
  `+29da31e4 {"from": "2026-11-02T09:00:10Z", "until": "2026-11-02T09:00:20Z", "elapsed_ms": 10000, "machine": {"cpu_micros": 10000000, "memory_kib_seconds": 36864000}, "processes": [], "readings": [[200, 1000000, 3686400], [201, 2000000, 7372800], [202, 2000000, 7372800], [203, 1000000, 3686400]], "finished": [{"parent": 200, "cpu_micros": 3000000, "seen": [{"pid": 204, "started": 204, "parent": 200, "name": "render", "application": "queue", "context": {"open_files": [], "tag": "soda"}}]}]}`,
]

// Twenty seconds of a queue with finished children, a render whose tag is half mistyped, and a
// helper in a project folder that's inside another.
fn with_november(scene: fn()) {
  with_campaigns(() => {
    _ = output_of("campaign diet --client Fizz --folder /jobs/soda/diet")
    _ = output_of("campaign cake --client Crumb")
    write_file(november_file, november_lines.join("\n") + "\n")
    scene()
  })
}

test "a folder inside another campaign's can't be given to a third" with scenarios {
  with_november(() => {
    expect_refusal(
      "campaign boots --client Heel --folder /jobs/soda/diet",
      "/jobs/soda/diet already belongs to diet",
    )
    expect output_of("campaigns") == """
      Campaign  Client  Folder
      boots     Stride  /jobs/boots
      cake      Crumb
      diet      Fizz    /jobs/soda/diet
      soda      Fizz    /jobs/soda

      """
  })
}

test "a correction doesn't match one name in a longer tag" with scenarios {
  with_november(() => {
    expect_refusal(
      "correct 2026-11 --tag sdoa --to soda --reason Mistyped",
      "nothing recorded in 2026-11 matches tag sdoa",
    )
  })
}

test "November's statement and evidence give the basis of each share" with scenarios {
  with_november(() => {
    expect output_of("statement 2026-11 --cost 100.01 --cpu-percent 50") == """
      Machine time for 2026-11 (UTC)

      Cost          100.01
        Processor   50.00 (50%) for 20.00 CPU seconds
        Memory      50.01 for 20.00 MiB-hours
      Measured      0.01 of 720 hours, in 2 intervals
      Measurements  SHA-256 46b77962f7105b18e182e54c958b3a68e31350eb454c09b8b5f6e067642ecf1c

      Campaign  Client  CPU seconds  MiB-hours  Processor  Memory   Total
      diet      Fizz           2.00       2.00       5.00    5.00   10.00
      soda      Fizz           2.00       2.00       5.00    5.00   10.00
      boots     Stride         7.00       6.00      17.50   15.00   32.50
      overhead                 9.00      10.00      22.50   25.01   47.51
      Total                   20.00      20.00      50.00   50.01  100.01

      Evidence for diet
        CPU seconds  MiB-hours  Share  Application  Evidence
               2.00       2.00    all  ffmpeg       open files: /jobs/soda/diet

      Evidence for soda
        CPU seconds  MiB-hours  Share  Application  Evidence
               2.00       2.00    1/2  blender      tag: soda

      Evidence for boots
        CPU seconds  MiB-hours  Share  Application  Evidence
               4.00       4.00    all  queue        parent: queue, by working folder /jobs/boots
               2.00       2.00    all  queue        working folder: /jobs/boots
               1.00       0.00    all  queue        finished children: queue, by working folder /jobs/boots

      Evidence for overhead
        CPU seconds  MiB-hours  Share  Application  Evidence
               3.00       0.00    all  queue        finished children: queue, whose jobs had other campaigns
               2.00       2.00    1/2  blender      tag: sdoa (not a campaign)
               4.00       8.00    all               the rest of the machine

      """
    expect output_of("evidence 2026-11 --campaign boots") == """
      campaign,application,process,name,from,until,basis,source,detail,shared_by,cpu_seconds,memory_kib_seconds
      "boots","queue","200@200","queue","2026-11-02T09:00:00.000Z","2026-11-02T09:00:10.000Z","finished children","queue, by working folder /jobs/boots","/jobs/boots","1","1.000000","0"
      "boots","queue","200@200","queue","2026-11-02T09:00:00.000Z","2026-11-02T09:00:20.000Z","working folder","/jobs/boots","/jobs/boots","1","2.000000","7372800"
      "boots","queue","201@201","denoise","2026-11-02T09:00:00.000Z","2026-11-02T09:00:20.000Z","parent","queue, by working folder /jobs/boots","process 200@200","1","4.000000","14745600"

      """
  })
}

test "damage shows on a client's statement, and stops November being issued" with scenarios {
  with_november(() => {
    write_file(november_file, (read_file(november_file) else "").replace("3000000", "9000000"))
    result = run_command("books statement 2026-11 --cost 100 --client Stride")
    expect result.exit_code == 3
    expect result.stderr == "machine-time: 2026-11-02.samples: damaged lines left out: 1\n"
    expect result.stdout == """
      Machine time for 2026-11 (UTC)

      Cost          100.00
        Processor   70.00 (70%) for 10.00 CPU seconds
        Memory      30.00 for 10.00 MiB-hours
      Measured      0.00 of 720 hours, in 1 interval
      Measurements  SHA-256 36db054a9255aaa2b09ec5b5783e8d358317f4ebc56bc7100be2ef4533a3fefe
      INCOMPLETE    2026-11-02.samples: damaged lines left out: 1

      Campaign  Client  CPU seconds  MiB-hours  Processor  Memory  Total
      boots     Stride         4.00       3.00      28.00    9.00  37.00
      Total                    4.00       3.00      28.00    9.00  37.00

      Evidence for boots
        CPU seconds  MiB-hours  Share  Application  Evidence
               2.00       2.00    all  queue        parent: queue, by working folder /jobs/boots
               1.00       1.00    all  queue        working folder: /jobs/boots
               1.00       0.00    all  queue        finished children: queue, by working folder /jobs/boots

      """
    expect_refusal(
      "issue 2026-11 --cost 100",
      "some measurements are damaged; --as-found issues it without them",
    )
  })
}
