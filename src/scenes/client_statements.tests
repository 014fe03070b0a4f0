// What a client is shown of the charges and corrections, and whose names are hidden from it.
import server/scenarios { write_file }
import /src/printed_statement { corrections_in, total_in }
import ./setup/books { expect_refusal, output_of }
import ./setup/december { with_december }
import ./setup/january {
  Payer, issue_january, issued_statement, january_statement, revise_january, revision_file,
  with_january,
}
import ./setup/march { march_statement, with_mixed_queue }

test "a client's statement has the same charge, and names nobody else" with scenarios {
  with_january(() => {
    printed = output_of("{january_statement} --client Stride")
    expect total_in(printed, "boots") == "60.00" and total_in(printed, "Total") == "60.00"
    expect not printed.contains("soda") and not printed.contains("Fizz")
    expect_refusal("{january_statement} --client Nobody", "there's no client called Nobody")
  })
}

const december_corrections: List<Text> = [
  `{"scope":{"period":{"from":"2026-12-01T09:00:10Z"},"process":"103@103"},"campaigns":["boots"],"made":{"at":"2027-01-02T10:00:00Z","reason":"The encoder had only one film left"}}`,
  `{"scope":{"period":{},"tag":"cola"},"campaigns":["soda"],"made":{"at":"2027-01-03T10:00:00Z","reason":"Started with last week's tag"}}`,
  `{"scope":{"period":{},"process":"102@102"},"campaigns":["boots"],"made":{"at":"2027-01-04T10:00:00Z","reason":"Checked against the job sheet"}}`,
  `{"scope":{"period":{},"process":"102@102"},"campaigns":["boots","overhead"],"made":{"at":"2027-01-05T10:00:00Z","reason":"Half of it was our own test"}}`,
]

test "each client is told about December's corrections to its own campaigns" with scenarios {
  with_december(() => {
    _ = output_of("campaign cake --client Crumb")
    write_file("books/2026-12/corrections.json", "\{\"all\":[{december_corrections.join(",")}]}")
    expect output_of("statement 2026-12 --cost 1000.01 --client Fizz") == """
      Machine time for 2026-12 (UTC)

      Cost          1,000.01
        Processor   700.00 (70%) for 20.00 CPU seconds
        Memory      300.01 for 20.00 MiB-hours
      Measured      0.01 of 744 hours, in 2 intervals
      Measurements  SHA-256 488ee79e6b4ed5fc0ff66326d4fe3c4c66f8225fa47a9998c90eb9a8a0b1da61

      Campaign  Client  CPU seconds  MiB-hours  Processor  Memory   Total
      soda      Fizz           8.00       7.00     280.00  105.00  385.00
      Total                    8.00       7.00     280.00  105.00  385.00

      Evidence for soda
        CPU seconds  MiB-hours  Share  Application  Evidence
               4.00       4.00    all  blender      tag: soda
               2.00       2.00    all  blender      correction: #2
               2.00       1.00    1/2  ffmpeg       open files: /jobs/soda

      Corrections
        #2  tag cola to soda
            reason: Started with last week's tag

      """

    expect output_of("statement 2026-12 --cost 1000.01 --client Stride") == """
      Machine time for 2026-12 (UTC)

      Cost          1,000.01
        Processor   700.00 (70%) for 20.00 CPU seconds
        Memory      300.01 for 20.00 MiB-hours
      Measured      0.01 of 744 hours, in 2 intervals
      Measurements  SHA-256 488ee79e6b4ed5fc0ff66326d4fe3c4c66f8225fa47a9998c90eb9a8a0b1da61

      Campaign  Client  CPU seconds  MiB-hours  Processor  Memory   Total
      boots     Stride         7.00       6.00     245.00   90.00  335.00
      Total                    7.00       6.00     245.00   90.00  335.00

      Evidence for boots
        CPU seconds  MiB-hours  Share  Application  Evidence
               4.00       2.00    all  ffmpeg       correction: #1
               2.00       1.00    1/2  ffmpeg       open files: /jobs/boots
               1.00       3.00    1/2  blender      correction: #4

      Corrections
        #1  process 103@103, from 2026-12-01T09:00:10.000Z to boots
            reason: The encoder had only one film left
        #3  process 102@102 to boots
            reason: Checked against the job sheet
        #4  process 102@102 to boots, overhead
            reason: Half of it was our own test

      """

    expect output_of("statement 2026-12 --cost 1000.01 --client Crumb") == """
      Machine time for 2026-12 (UTC)

      Cost          1,000.01
        Processor   700.00 (70%) for 20.00 CPU seconds
        Memory      300.01 for 20.00 MiB-hours
      Measured      0.01 of 744 hours, in 2 intervals
      Measurements  SHA-256 488ee79e6b4ed5fc0ff66326d4fe3c4c66f8225fa47a9998c90eb9a8a0b1da61

      Campaign  Client  CPU seconds  MiB-hours  Processor  Memory  Total
      Total                    0.00       0.00       0.00    0.00   0.00

      """

    expect output_of("statement 2026-12 --cost 1000.01") == """
      Machine time for 2026-12 (UTC)

      Cost          1,000.01
        Processor   700.00 (70%) for 20.00 CPU seconds
        Memory      300.01 for 20.00 MiB-hours
      Measured      0.01 of 744 hours, in 2 intervals
      Measurements  SHA-256 488ee79e6b4ed5fc0ff66326d4fe3c4c66f8225fa47a9998c90eb9a8a0b1da61

      Campaign  Client  CPU seconds  MiB-hours  Processor  Memory     Total
      soda      Fizz           8.00       7.00     280.00  105.00    385.00
      boots     Stride         7.00       6.00     245.00   90.00    335.00
      overhead                 5.00       7.00     175.00  105.01    280.01
      Total                   20.00      20.00     700.00  300.01  1,000.01

      Evidence for soda
        CPU seconds  MiB-hours  Share  Application  Evidence
               4.00       4.00    all  blender      tag: soda
               2.00       2.00    all  blender      correction: #2
               2.00       1.00    1/2  ffmpeg       open files: /jobs/soda

      Evidence for boots
        CPU seconds  MiB-hours  Share  Application  Evidence
               4.00       2.00    all  ffmpeg       correction: #1
               2.00       1.00    1/2  ffmpeg       open files: /jobs/boots
               1.00       3.00    1/2  blender      correction: #4

      Evidence for overhead
        CPU seconds  MiB-hours  Share  Application  Evidence
               1.00       3.00    1/2  blender      correction: #4
               4.00       4.00    all               the rest of the machine

      Corrections
        #1  process 103@103, from 2026-12-01T09:00:10.000Z to boots
            made on 2027-01-02: The encoder had only one film left
        #2  tag cola to soda
            made on 2027-01-03: Started with last week's tag
        #3  process 102@102 to boots
            made on 2027-01-04: Checked against the job sheet
        #4  process 102@102 to boots, overhead
            made on 2027-01-05: Half of it was our own test

      """

    expect output_of("issue 2026-12 --cost 1000.01") == "Issued revision 1 of 2026-12.\n"
    expect output_of("withdraw 2026-12 2 --reason 'The tag was right after all'") == ""
    expect output_of("statement 2026-12 --client Fizz") == """
      Machine time for 2026-12 (UTC)

      Revision      draft, after 1
      Cost          1,000.01
        Processor   700.00 (70%) for 20.00 CPU seconds
        Memory      300.01 for 20.00 MiB-hours
      Measured      0.01 of 744 hours, in 2 intervals
      Measurements  SHA-256 488ee79e6b4ed5fc0ff66326d4fe3c4c66f8225fa47a9998c90eb9a8a0b1da61

      Campaign  Client  CPU seconds  MiB-hours  Processor  Memory   Total
      cola      Fizz           2.00       2.00      70.00   30.00  100.00
      soda      Fizz           6.00       5.00     210.00   75.00  285.00
      Total                    8.00       7.00     280.00  105.00  385.00

      Changes since revision 1
        Client  Before   After  Debit  Credit
        Fizz    385.00  385.00   0.00    0.00

      Evidence for cola
        CPU seconds  MiB-hours  Share  Application  Evidence
               2.00       2.00    all  blender      tag: cola

      Evidence for soda
        CPU seconds  MiB-hours  Share  Application  Evidence
               4.00       4.00    all  blender      tag: soda
               2.00       1.00    1/2  ffmpeg       open files: /jobs/soda

      Corrections
        #2  tag cola to soda
            reason: Started with last week's tag
            withdrawn: The tag was right after all

      """

    expect output_of("statement 2026-12 --revision 1 --client Fizz") == """
      Machine time for 2026-12 (UTC)

      Revision      1
      Cost          1,000.01
        Processor   700.00 (70%) for 20.00 CPU seconds
        Memory      300.01 for 20.00 MiB-hours
      Measured      0.01 of 744 hours, in 2 intervals
      Measurements  SHA-256 488ee79e6b4ed5fc0ff66326d4fe3c4c66f8225fa47a9998c90eb9a8a0b1da61

      Campaign  Client  CPU seconds  MiB-hours  Processor  Memory   Total
      soda      Fizz           8.00       7.00     280.00  105.00  385.00
      Total                    8.00       7.00     280.00  105.00  385.00

      Evidence for soda
        CPU seconds  MiB-hours  Share  Application  Evidence
               4.00       4.00    all  blender      tag: soda
               2.00       2.00    all  blender      correction: #2
               2.00       1.00    1/2  ffmpeg       open files: /jobs/soda

      Corrections
        #2  tag cola to soda
            reason: Started with last week's tag

      """
  })
}

test "a correction goes to whoever has its campaign in that statement" with scenarios {
  with_january(() => {
    _ = output_of("correct 1970-01 --process 5@100 --to boots --reason 'Stride or Heel'")
    _ = output_of(issue_january)
    _ = output_of("campaign boots --client Heel")
    first_line = "  #1  process 5@100 to boots"
    expect corrections_in(output_of("statement 1970-01 --client Stride"))
      == [first_line, "      reason: Stride or [another client]"]

    _ = output_of("{revise_january} --present-campaigns")
    expect corrections_in(output_of("{issued_statement(2)} --client Stride")) == []
    expect corrections_in(output_of("{issued_statement(2)} --client Heel"))
      == [first_line, "      reason: [another client] or Heel"]
  })
}

test "a correction that finished children cite is listed, with its reason on one line"
    with scenarios {
  with_mixed_queue(() => {
    _ = output_of("correct 2027-03 --process 20@0 --to soda --reason 'one\ntwo'")
    printed = output_of("{march_statement} --client Fizz")
    expect printed.contains("finished children: blender, by correction #1\n")
    expect corrections_in(printed) == ["  #1  process 20@0 to soda", "      reason: one\u{fffd}two"]
  })
}

// This was issued before clients' statements listed corrections.
const older_revision: List<Text> = [
  `98eaf9d2a058b28e38e268faed2302366b523baba537a31d683aa15af11e13cd`,
  `{"month":"2026-12","number":1,"cost":1000,"cpu_percent":70,"catalog":{"clients":{"soda":"Fizz"},"folders":{}},"corrected":{"all":[{"scope":{"application":"blender","period":{}},"campaigns":["soda"],"made":{"at":"2027-01-07T21:16:53.451374Z","reason":"slip"}}]},"condition":{"sha256":"488ee79e6b4ed5fc0ff66326d4fe3c4c66f8225fa47a9998c90eb9a8a0b1da61","damaged_lines":{}},"compared":{"before":{"items":[],"overhead":0},"after":{"items":[{"client":"Fizz","campaign":"soda","amount":460}],"overhead":540}},"in_full":"Machine time for 2026-12 (UTC)\n\nRevision      1\nCost          10.00\n  Processor   7.00 (70%) for 20.00 CPU seconds\n  Memory      3.00 for 20.00 MiB-hours\nMeasured      0.01 of 744 hours, in 2 intervals\nMeasurements  SHA-256 488ee79e6b4ed5fc0ff66326d4fe3c4c66f8225fa47a9998c90eb9a8a0b1da61\n\nCampaign  Client  CPU seconds  MiB-hours  Processor  Memory  Total\nsoda      Fizz           8.00      12.00       2.80    1.80   4.60\noverhead                12.00       8.00       4.20    1.20   5.40\nTotal                   20.00      20.00       7.00    3.00  10.00\n\nEvidence for soda\n  CPU seconds  MiB-hours  Share  Application  Evidence\n         8.00      12.00    all  blender      correction: #1\n\nEvidence for overhead\n  CPU seconds  MiB-hours  Share  Application  Evidence\n         8.00       4.00    all  ffmpeg       no evidence\n         4.00       4.00    all               the rest of the machine\n\nCorrections\n  #1  application blender to soda\n      made on 2027-01-07: slip\n","by_client":{"Fizz":"Machine time for 2026-12 (UTC)\n\nRevision      1\nCost          10.00\n  Processor   7.00 (70%) for 20.00 CPU seconds\n  Memory      3.00 for 20.00 MiB-hours\nMeasured      0.01 of 744 hours, in 2 intervals\nMeasurements  SHA-256 488ee79e6b4ed5fc0ff66326d4fe3c4c66f8225fa47a9998c90eb9a8a0b1da61\n\nCampaign  Client  CPU seconds  MiB-hours  Processor  Memory  Total\nsoda      Fizz           8.00      12.00       2.80    1.80   4.60\nTotal                    8.00      12.00       2.80    1.80   4.60\n\nEvidence for soda\n  CPU seconds  MiB-hours  Share  Application  Evidence\n         8.00      12.00    all  blender      correction: #1\n"}}`,
]

test "an older revision gains no corrections, though the next one lists them" with scenarios {
  with_december(() => {
    write_file("books/issued/2026-12/1.revision", older_revision.join("\n") + "\n")
    _ = output_of("correct 2026-12 --application blender --to soda --reason slip")
    _ = output_of("issue 2026-12 --reason again")
    expect output_of("statement 2026-12 --revision 1 --client Fizz").ends_with("correction: #1\n")
    expect corrections_in(output_of("statement 2026-12 --revision 2 --client Fizz"))
      == ["  #1  application blender to soda", "      reason: slip"]
  })
}

test "a client's corrections name no other client or campaign" with scenarios {
  with_january(() => {
    _ = output_of(
      "correct 1970-01 --tag soda --to soda --to boots --reason 'Fizz and Stride share'"
    )
    _ = output_of("withdraw 1970-01 1 --reason 'It was all Soda, and no boots'")
    full = output_of(january_statement)
    _ = output_of(issue_january)
    command = each("statement 1970-01", issued_statement(1))
    expect corrections_in(output_of("{command} --client Fizz")) == [
      "  #1  tag soda to [another campaign], soda",
      "      reason: Fizz and [another client] share",
      "      withdrawn: It was all Soda, and no [another campaign]",
    ]

    expect corrections_in(output_of("{command} --client Stride")) == [
      "  #1  tag [another campaign] to boots, [another campaign]",
      "      reason: [another client] and Stride share",
      "      withdrawn: It was all [another campaign], and no boots",
    ]

    expect corrections_in(full) == [
      "  #1  tag soda to boots, soda",
      "      made on 2027-03-01: Fizz and Stride share",
      "      withdrawn on 2027-03-01: It was all Soda, and no boots",
    ]
  })
}

test "a former client's name stays hidden in later revisions" with scenarios {
  with_december(() => {
    expect output_of(
      "correct 2026-12 --tag cola --to boots --to overhead --reason 'Shared by Stride'"
    ) == "Saved correction #1 of 2026-12.\n"
    expect output_of("issue 2026-12 --cost 100") == "Issued revision 1 of 2026-12.\n"
    expect output_of("campaign boots --client Crumb") == ""
    _ = output_of("issue 2026-12 --present-campaigns --reason \"Boots was Crumb's\"")
    expect output_of("issue 2026-12 --reason 'Sent again'") == "Issued revision 3 of 2026-12.\n"
    expect output_of("statement 2026-12 --revision 3 --client Crumb") == """
      Machine time for 2026-12 (UTC)

      Revision      3
      Cost          100.00
        Processor   70.00 (70%) for 20.00 CPU seconds
        Memory      30.00 for 20.00 MiB-hours
      Measured      0.01 of 744 hours, in 2 intervals
      Measurements  SHA-256 488ee79e6b4ed5fc0ff66326d4fe3c4c66f8225fa47a9998c90eb9a8a0b1da61

      Campaign  Client  CPU seconds  MiB-hours  Processor  Memory  Total
      boots     Crumb          7.00       9.00      24.50   13.50  38.00
      Total                    7.00       9.00      24.50   13.50  38.00

      Changes since revision 2
        Client  Before  After  Debit  Credit
        Crumb    38.00  38.00   0.00    0.00

      Evidence for boots
        CPU seconds  MiB-hours  Share  Application  Evidence
               4.00       2.00    1/2  ffmpeg       open files: /jobs/boots
               2.00       6.00    all  blender      working folder: /jobs/boots
               1.00       1.00    1/2  blender      correction: #1

      Corrections
        #1  tag [another campaign] to boots, overhead
            reason: Shared by [another client]

      """
  })
}

type RevisionFate = kept | damaged | removed | forbidden
type Sales = List<(Payer, RevisionFate)> where it.size <= 5

test "a statement names no other client of any revision that can be read" (sales: Sales)
    with scenarios {
  set_time_limit(120s)
  with_january(() => {
    _ = output_of("correct 1970-01 --process 5@100 --to boots --reason 'Fizz, Pop or Stride'")
    _ = output_of(issue_january)
    var latest = Payer.stride, readable = Set.of([Payer.fizz])

    // Each sells boots and issues a revision, and then something befalls the one before.
    for index, (buyer, fate) in sales + [(Payer.fizz, RevisionFate.kept)] {
      _ = output_of("campaign boots --client {buyer.client}")
      draft = output_of("statement 1970-01 --present-campaigns --client {buyer.client}")
      _ = output_of("{revise_january} --present-campaigns")
      for printed in [draft, output_of("{issued_statement(index + 2)} --client {buyer.client}")] {
        for payer in readable.keys() + [latest, buyer] {
          expect corrections_in(printed)[1].contains(payer.client) == (payer == buyer)
        }
      }

      file = revision_file(index + 1)
      match fate {
        :kept => _ = readable.add(latest)
        :damaged => write_file(file, "")
        :removed => scenarios.remove_file(file)
        :forbidden => scenarios.main_host().edit_disk((edit disk) => disk.denied.push(file))
      }

      latest = buyer
    }
  })
}
