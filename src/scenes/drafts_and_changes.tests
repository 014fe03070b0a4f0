// What carries over from one revision to the next, and the debits and credits between them.
import server/scenarios
import /src/printed_statement { changes_in, total_in }
import ./setup/books { expect_refusal, output_of }
import ./setup/december { with_december }
import ./setup/january { issue_january, issued_statement, revise_january, with_january }

test "a draft has the latest revision's cost, percentage, clients and folders" with scenarios {
  with_january(() => {
    _ = output_of("{issue_january} --cpu-percent 25")
    draft = output_of("statement 1970-01")
    expect draft.contains("\nRevision      draft, after 1\nCost          1,200.01\n")
    expect draft.contains("300.00 (25%)")
    _ = output_of("campaign boots --client Heel --drop-folder /jobs/boots")
    expect output_of("statement 1970-01") == draft
    expect total_in(output_of("statement 1970-01 --present-campaigns"), "soda") == "360.00"
    expect_refusal("statement 1970-01 --client Heel", "there's no client called Heel")
    _ = output_of(revise_january)
    expect output_of(issued_statement(2))
      == draft.replace("draft, after 1", "2\nReason        late")
  })
}

test "a campaign that was added since joins a draft with its client, but no folders"
    with scenarios {
  with_january(() => {
    _ = output_of(issue_january)
    _ = output_of("campaign tea --client Leaf --folder /home/ann")
    expect total_in(output_of("statement 1970-01 --client Leaf"), "Total") == "0.00"
    expect total_in(output_of("statement 1970-01 --present-campaigns"), "tea") == "120.00"
    _ = output_of("correct 1970-01 --application ffmpeg --to tea --reason theirs")
    _ = output_of(revise_january)
    _ = output_of("campaign tea --client Brew")
    expect total_in(output_of("statement 1970-01 --client Leaf"), "tea") == "120.00"
  })
}

test "a first revision is compared with nothing" with scenarios {
  with_january(() => {
    expect_refusal("changes 1970-01 1", "there's no revision 1 of 1970-01")
    _ = output_of(issue_january)
    expect output_of("changes 1970-01 1") == """
      client,campaign,before,after,debit,credit
      Fizz,soda,0.00,300.00,300.00,0.00
      Stride,boots,0.00,60.00,60.00,0.00
      ,overhead,0.00,840.01,840.01,0.00

      """
  })
}

test "a client that lost its last campaign gets its credit, in that revision alone" with scenarios {
  with_january(() => {
    _ = output_of("campaign tea --client Leaf")
    _ = output_of(issue_january)
    _ = output_of("campaign boots --client overhead")
    _ = output_of("{revise_january} --present-campaigns --cost 600")
    expect changes_in(output_of(issued_statement(2))) == """
      Changes since revision 1
        Client      Before   After  Debit  Credit
        Fizz        300.00  150.00   0.00  150.00
        Stride       60.00    0.00   0.00   60.00
        overhead      0.00   30.00  30.00    0.00
        overhead    840.01  420.00   0.00  420.01
        Total     1,200.01  600.00  30.00  630.01
      """

    stride = output_of("{issued_statement(2)} --client Stride")
    expect not stride.contains("boots") and changes_in(stride) == """
      Changes since revision 1
        Client  Before  After  Debit  Credit
        Stride   60.00   0.00   0.00   60.00
      """

    expect changes_in(output_of("{issued_statement(2)} --client Leaf")) == """
      Changes since revision 1
        Client  Before  After  Debit  Credit
        Leaf      0.00   0.00   0.00    0.00
      """

    expect_refusal("{issued_statement(1)} --client overhead", "there's no client called overhead")
    expect_refusal("statement 1970-01 --client Stride", "there's no client called Stride")
  })
}

test "December is issued, revised for a new client and cost, and then corrected" with scenarios {
  with_december(() => {
    expect output_of("issue 2026-12 --cost 1000.01") == "Issued revision 1 of 2026-12.\n"
    expect output_of("campaign soda --client Pop --drop-folder /jobs/soda") == ""
    expect output_of("statement 2026-12 --cost 1100 --client Fizz") == """
      Machine time for 2026-12 (UTC)

      Revision      draft, after 1
      Cost          1,100.00
        Processor   770.00 (70%) for 20.00 CPU seconds
        Memory      330.00 for 20.00 MiB-hours
      Measured      0.01 of 744 hours, in 2 intervals
      Measurements  SHA-256 488ee79e6b4ed5fc0ff66326d4fe3c4c66f8225fa47a9998c90eb9a8a0b1da61

      Campaign  Client  CPU seconds  MiB-hours  Processor  Memory   Total
      cola      Fizz           2.00       2.00      77.00   33.00  110.00
      soda      Fizz           8.00       6.00     308.00   99.00  407.00
      Total                   10.00       8.00     385.00  132.00  517.00

      Changes since revision 1
        Client  Before   After  Debit  Credit
        Fizz    470.00  517.00  47.00    0.00

      Evidence for cola
        CPU seconds  MiB-hours  Share  Application  Evidence
               2.00       2.00    all  blender      tag: cola

      Evidence for soda
        CPU seconds  MiB-hours  Share  Application  Evidence
               4.00       4.00    all  blender      tag: soda
               4.00       2.00    1/2  ffmpeg       open files: /jobs/soda

      """

    expect output_of(
      "issue 2026-12 --cost 1100 --present-campaigns --reason \"Soda was Pop's, and the power bill came\""
    ) == "Issued revision 2 of 2026-12.\n"
    expect output_of(
      "correct 2026-12 --process 102@102 --to soda --reason \"Started in the wrong folder\""
    ) == "Saved correction #1 of 2026-12.\n"
    expect output_of("statement 2026-12 --revision 2") == """
      Machine time for 2026-12 (UTC)

      Revision      2
      Reason        Soda was Pop's, and the power bill came
      Cost          1,100.00
        Processor   770.00 (70%) for 20.00 CPU seconds
        Memory      330.00 for 20.00 MiB-hours
      Measured      0.01 of 744 hours, in 2 intervals
      Measurements  SHA-256 488ee79e6b4ed5fc0ff66326d4fe3c4c66f8225fa47a9998c90eb9a8a0b1da61

      Campaign  Client  CPU seconds  MiB-hours  Processor  Memory     Total
      cola      Fizz           2.00       2.00      77.00   33.00    110.00
      soda      Pop            4.00       4.00     154.00   66.00    220.00
      boots     Stride        10.00      10.00     385.00  165.00    550.00
      overhead                 4.00       4.00     154.00   66.00    220.00
      Total                   20.00      20.00     770.00  330.00  1,100.00

      Changes since revision 1
        Client      Before     After   Debit  Credit
        Fizz        470.00    110.00    0.00  360.00
        Pop           0.00    220.00  220.00    0.00
        Stride      330.00    550.00  220.00    0.00
        overhead    200.01    220.00   19.99    0.00
        Total     1,000.01  1,100.00  459.99  360.00

      Evidence for cola
        CPU seconds  MiB-hours  Share  Application  Evidence
               2.00       2.00    all  blender      tag: cola

      Evidence for soda
        CPU seconds  MiB-hours  Share  Application  Evidence
               4.00       4.00    all  blender      tag: soda

      Evidence for boots
        CPU seconds  MiB-hours  Share  Application  Evidence
               8.00       4.00    all  ffmpeg       open files: /jobs/boots
               2.00       6.00    all  blender      working folder: /jobs/boots

      Evidence for overhead
        CPU seconds  MiB-hours  Share  Application  Evidence
               4.00       4.00    all               the rest of the machine

      """

    expect output_of("changes 2026-12 2") == """
      client,campaign,before,after,debit,credit
      Fizz,cola,100.00,110.00,10.00,0.00
      Fizz,soda,370.00,0.00,0.00,370.00
      Pop,soda,0.00,220.00,220.00,0.00
      Stride,boots,330.00,550.00,220.00,0.00
      ,overhead,200.01,220.00,19.99,0.00

      """

    expect output_of("statement 2026-12 --client Pop") == """
      Machine time for 2026-12 (UTC)

      Revision      draft, after 2
      Cost          1,100.00
        Processor   770.00 (70%) for 20.00 CPU seconds
        Memory      330.00 for 20.00 MiB-hours
      Measured      0.01 of 744 hours, in 2 intervals
      Measurements  SHA-256 488ee79e6b4ed5fc0ff66326d4fe3c4c66f8225fa47a9998c90eb9a8a0b1da61

      Campaign  Client  CPU seconds  MiB-hours  Processor  Memory   Total
      soda      Pop            6.00      10.00     231.00  165.00  396.00
      Total                    6.00      10.00     231.00  165.00  396.00

      Changes since revision 2
        Client  Before   After   Debit  Credit
        Pop     220.00  396.00  176.00    0.00

      Evidence for soda
        CPU seconds  MiB-hours  Share  Application  Evidence
               4.00       4.00    all  blender      tag: soda
               2.00       6.00    all  blender      correction: #1

      Corrections
        #1  process 102@102 to soda
            reason: Started in the wrong folder

      """
  })
}
