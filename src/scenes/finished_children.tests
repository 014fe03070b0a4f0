// Who pays for the processor time that no sample saw.
import csv
import server/scenarios { read_file, write_file }
import /src/fake_proc { FakeProcess }
import ./setup/books { output_of, with_campaigns }
import ./setup/march {
  first_day_file, job, march_statement, queue, record_rounds, seconds_charged, with_mixed_queue,
}

test "a job that one sample saw isn't charged for the jobs that came after it" with scenarios {
  with_campaigns(() => {
    // Soda's job uses 1 second, and then three of boots's use 2 seconds each.
    record_rounds([[queue(0)], [queue(0), job(21, "soda", 60)], [queue(700)]])
    expect seconds_charged() == ["0.60", "no share", "6.40"]
  })
}

test "long jobs aren't charged for the short ones that ran beside them" with scenarios {
  with_campaigns(() => {
    // Three of soda's jobs use 20 seconds each. Two streams of boots's use 2 seconds a job, and
    // each sample sees two of those, half done.
    var rounds: List<List<FakeProcess>> = [[queue(0)]]
    for round in 0..6 {
      rounds.push([
        queue(round / 2 * 2000 + round * 2000 + 1600),
        job(21 + round / 2, "soda", 900 + round % 2 * 1000),
        job(30 + round, "boots", 100),
        job(40 + round, "boots", 100),
      ])
    }

    record_rounds(rounds + [[queue(18_000)]])
    expect seconds_charged() == ["57.00", "12.00", "111.00"]
  })
}

test "finished children have rows of their own in the statement and the evidence" with scenarios {
  with_mixed_queue(() => {
    expect output_of(march_statement).ends_with("""
      Evidence for boots
        CPU seconds  MiB-hours  Share  Application  Evidence
               2.00       0.00    all  blender      finished children: blender, by tag boots
               0.00       8.53    all  blender      tag: boots

      Evidence for overhead
        CPU seconds  MiB-hours  Share  Application  Evidence
               0.50       0.00    all  blender      finished children: blender, whose jobs had other campaigns
               0.00      25.60    all               the rest of the machine

      """)
    rows = csv.rows(output_of("evidence 2027-03"), ',').filter(row => row[6] == "finished children")
    expect rows.map(row => "{row[0]} {row[2]} {row[8]}: {row[10]}")
      == ["overhead 20@0 process 21@10000: 0.500000", "boots 20@0 : 2.000000"]
  })
}

test "correcting a job decides afresh who pays for finished children" with scenarios {
  with_mixed_queue(() => {
    measured = read_file(first_day_file)
    expect seconds_charged() == ["1.00", "2.00", "0.50"]
    row = csv.rows(output_of("evidence 2027-03 --campaign soda"), ',')[1]
    scope = each("--tag soda", "--process {row[2]} --from {row[4]} --until {row[5]}")
    _ = output_of("correct 2027-03 {scope} --to boots --reason slip")
    expect seconds_charged() == ["no share", "3.50", "0.00"]
    _ = output_of("withdraw 2027-03 1 --reason undone")
    expect seconds_charged() == ["1.00", "2.00", "0.50"]
    expect read_file(first_day_file) == measured
  })
}

// Before finished children had rows of their own, their time was saved in a process's reading.
const older_lines: List<Text> = [
  `=b219d11d {"from": "2027-01-01T09:00:00Z", "until": "2027-01-01T09:00:10Z", "elapsed_ms": 10000, "machine": {"cpu_micros": 10000000, "memory_kib_seconds": 36864000}, "processes": [{"pid": 100, "started": 100, "parent": 1, "name": "queue", "application": "queue", "context": {"open_files": [], "folder": "/srv"}}, {"pid": 101, "started": 101, "parent": 100, "name": "render", "application": "queue", "context": {"tag": "soda", "open_files": [], "folder": "/srv"}}, {"pid": 102, "started": 102, "parent": 100, "name": "render", "application": "queue", "context": {"tag": "boots", "open_files": [], "folder": "/srv"}}], "readings": [[100, 1000000, 3686400], [101, 4000000, 11059200], [102, 2000000, 7372800]]}`,
  `+30ef9110 {"from": "2027-01-01T09:00:10Z", "until": "2027-01-01T09:00:20Z", "elapsed_ms": 10000, "machine": {"cpu_micros": 10000000, "memory_kib_seconds": 36864000}, "processes": [], "readings": [[101, 3000000, 0], [100, 1000000, 3686400], [102, 2000000, 7372800]]}`,
]

test "older measurements give the answers that they always gave" with scenarios {
  with_campaigns(() => {
    write_file("books/2027-01/2027-01-01.samples", older_lines.join("\n") + "\n")
    expect output_of("statement 2027-01 --cost 1000.01") == """
      Machine time for 2027-01 (UTC)

      Cost          1,000.01
        Processor   700.00 (70%) for 20.00 CPU seconds
        Memory      300.01 for 20.00 MiB-hours
      Measured      0.01 of 744 hours, in 2 intervals
      Measurements  SHA-256 e69fc2bcdea28756e41947021a748c9a92a78fa7542cfb55b08d3348cf018a1a

      Campaign  Client  CPU seconds  MiB-hours  Processor  Memory     Total
      soda      Fizz           7.00       3.00     245.00   45.00    290.00
      boots     Stride         4.00       4.00     140.00   60.00    200.00
      overhead                 9.00      13.00     315.00  195.01    510.01
      Total                   20.00      20.00     700.00  300.01  1,000.01

      Evidence for soda
        CPU seconds  MiB-hours  Share  Application  Evidence
               7.00       3.00    all  queue        tag: soda

      Evidence for boots
        CPU seconds  MiB-hours  Share  Application  Evidence
               4.00       4.00    all  queue        tag: boots

      Evidence for overhead
        CPU seconds  MiB-hours  Share  Application  Evidence
               2.00       2.00    all  queue        no evidence
               7.00      11.00    all               the rest of the machine

      """
    expect output_of("evidence 2027-01") == """
      campaign,application,process,name,from,until,basis,source,detail,shared_by,cpu_seconds,memory_kib_seconds
      "overhead","queue","100@100","queue","2027-01-01T09:00:00.000Z","2027-01-01T09:00:20.000Z","no evidence","","/srv","1","2.000000","7372800"
      "soda","queue","101@101","render","2027-01-01T09:00:00.000Z","2027-01-01T09:00:20.000Z","tag","soda","","1","7.000000","11059200"
      "boots","queue","102@102","render","2027-01-01T09:00:00.000Z","2027-01-01T09:00:20.000Z","tag","boots","","1","4.000000","14745600"

      """
    correct =
      "correct 2027-01 --process 101@101 --from 2027-01-01T09:00:10Z --to overhead --reason slip"
    expect output_of(correct) == "Saved correction #1 of 2027-01.\n"
    expect output_of("statement 2027-01 --cost 1000.01 --client Fizz") == """
      Machine time for 2027-01 (UTC)

      Cost          1,000.01
        Processor   700.00 (70%) for 20.00 CPU seconds
        Memory      300.01 for 20.00 MiB-hours
      Measured      0.01 of 744 hours, in 2 intervals
      Measurements  SHA-256 e69fc2bcdea28756e41947021a748c9a92a78fa7542cfb55b08d3348cf018a1a

      Campaign  Client  CPU seconds  MiB-hours  Processor  Memory   Total
      soda      Fizz           4.00       3.00     140.00   45.00  185.00
      Total                    4.00       3.00     140.00   45.00  185.00

      Evidence for soda
        CPU seconds  MiB-hours  Share  Application  Evidence
               4.00       3.00    all  queue        tag: soda

      """
  })
}
