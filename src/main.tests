// These tests run the real main on a simulated machine.
import csv
import server/scenarios { read_file, run_command, start_command }
import ./printed_statement { cents_in, changes_in, corrections_in, total_in }
import ./scenes/setup/books { expect_refusal, output_of }
import ./scenes/setup/december { with_december }
import ./scenes/setup/january {
  Payer, correct_stray, issue_january, issued_evidence, issued_statement, january_file,
  january_statement, revise_january, with_january,
}
import ./scenes/setup/march { blender, show_only }

test "no command but the recorder writes a file of measurements" with scenarios {
  with_january(() => {
    measured = read_file(january_file)
    for command in [
      correct_stray,
      "withdraw 1970-01 1 --reason undone",
      "campaign boots --folder /home/ann",
      "campaigns",
      january_statement,
      "evidence 1970-01",
      issue_january,
      revise_january,
      issued_statement(1),
      issued_evidence(1),
      "changes 1970-01 2",
    ] {
      _ = output_of(command)
    }

    expect read_file(january_file) == measured
    scenarios.main_host().edit_disk((edit disk) => {
      expect disk.files.keys().count(path => path.ends_with(".samples")) == 1
    })
  })
}

const single_options: List<(Text, List<Text>)> = [
  ("campaign tea", ["--client Leaf"]),
  ("record blender", ["--every 1s", "--count 1"]),
  ("statement 1970-01", ["--cost 1", "--cpu-percent 5", "--client Fizz"]),
  ("statement 1970-01", ["--revision 1"]),
  ("evidence 1970-01", ["--campaign soda", "--revision 1"]),
  (
    "correct 1970-01 --to boots",
    [
      "--process 2@100",
      "--application blender",
      "--tag soda",
      "--from 1970-01-01T00:00:00Z",
      "--until 1970-01-02T00:00:00Z",
      "--reason slip",
    ],
  ),
  ("withdraw 1970-01 1", ["--reason undone"]),
  ("issue 1970-01", ["--cost 1", "--cpu-percent 5", "--reason late"]),
]

fn all_files() -> Map<Text, List<u8>> { scenarios.main_host().edit_disk((edit disk) => disk.files) }

test "an option that takes one value can't be repeated" with scenarios {
  with_january(() => {
    show_only([blender(0)])
    _ = output_of(correct_stray)
    _ = output_of(issue_january)
    before = all_files()
    (command, options) = each(single_options)
    repeated = each(options)
    result =
      run_command("books {command} {options.join(" ")} {repeated.replace(" ", each(" ", "="))}")
    expect result.exit_code == 2 and result.stdout == ""
    expect result.stderr.contains("{repeated.cut(' ').0} was given twice")
    expect all_files() == before
  })
}

test "folders and targets add up, and a flag may be repeated" with scenarios {
  with_january(() => {
    before = output_of("campaigns")
    _ = output_of("campaign soda --folder /a --folder /b")
    _ = output_of("campaign soda --drop-folder /a --drop-folder /b")
    expect output_of("campaigns") == before
    _ = output_of("{correct_stray} --to soda")
    expect output_of(january_statement).contains("process 5@100 to boots, soda\n")
    command = each(january_statement, "evidence 1970-01", "{issue_january} --as-found --as-found")
    _ = output_of("{command} --present-campaigns --present-campaigns")
  })
}

test "any command that has saved succeeds, and says what it would have, if its output is lost"
    with scenarios {
  with_january(() => {
    show_only([blender(0)])
    _ = output_of(correct_stray)
    before = all_files()
    (command, message) = each(
      ("campaign tea --client Leaf", ""),
      ("record blender --count 1", "machine-time: recording every 10s\n"),
      ("withdraw 1970-01 1 --reason undone", ""),
      (correct_stray, "Saved correction #2 of 1970-01.\n"),
      (issue_january, "Issued revision 1 of 1970-01.\n"),
    )

    running = start_command("books {command}")
    running.close_output()
    expect running.wait_for_exit(1m) == 0
    expect running.stderr() == message and all_files() != before
  })
}

test "a draft has the latest revision's cost, percentage, clients and folders" with scenarios {
  with_january(() => {
    _ = output_of("{issue_january} --cpu-percent 25")
    draft = output_of("statement 1970-01")
    expect draft.contains("\nRevision      draft, after 1\nCost          1,200.01\n")
    expect draft.contains("300.00 (25%)")
    _ = output_of("campaign boots --client Heel --drop-folder /jobs/boots")
    expect output_of("statement 1970-01") == draft
    expect total_in(output_of("statement 1970-01 --present-campaigns"), "soda") == "360.00"
    expect_refusal("statement 1970-01 --client Heel", "there's no client called Heel")
    _ = output_of(revise_january)
    expect output_of(issued_statement(2))
      == draft.replace("draft, after 1", "2\nReason        late")
  })
}

test "a campaign that was added since joins a draft with its client, but no folders"
    with scenarios {
  with_january(() => {
    _ = output_of(issue_january)
    _ = output_of("campaign tea --client Leaf --folder /home/ann")
    expect total_in(output_of("statement 1970-01 --client Leaf"), "Total") == "0.00"
    expect total_in(output_of("statement 1970-01 --present-campaigns"), "tea") == "120.00"
    _ = output_of("correct 1970-01 --application ffmpeg --to tea --reason theirs")
    _ = output_of(revise_january)
    _ = output_of("campaign tea --client Brew")
    expect total_in(output_of("statement 1970-01 --client Leaf"), "tea") == "120.00"
  })
}

test "a client that lost its last campaign gets its credit, in that revision alone" with scenarios {
  with_january(() => {
    _ = output_of("campaign tea --client Leaf")
    _ = output_of(issue_january)
    _ = output_of("campaign boots --client overhead")
    _ = output_of("{revise_january} --present-campaigns --cost 600")
    expect changes_in(output_of(issued_statement(2))) == """
      Changes since revision 1
        Client      Before   After  Debit  Credit
        Fizz        300.00  150.00   0.00  150.00
        Stride       60.00    0.00   0.00   60.00
        overhead      0.00   30.00  30.00    0.00
        overhead    840.01  420.00   0.00  420.01
        Total     1,200.01  600.00  30.00  630.01
      """

    stride = output_of("{issued_statement(2)} --client Stride")
    expect not stride.contains("boots") and changes_in(stride) == """
      Changes since revision 1
        Client  Before  After  Debit  Credit
        Stride   60.00   0.00   0.00   60.00
      """

    expect changes_in(output_of("{issued_statement(2)} --client Leaf")) == """
      Changes since revision 1
        Client  Before  After  Debit  Credit
        Leaf      0.00   0.00   0.00    0.00
      """

    expect_refusal("{issued_statement(1)} --client overhead", "there's no client called overhead")
    expect_refusal("statement 1970-01 --client Stride", "there's no client called Stride")
  })
}

test "a first revision is compared with nothing" with scenarios {
  with_january(() => {
    expect_refusal("changes 1970-01 1", "there's no revision 1 of 1970-01")
    _ = output_of(issue_january)
    expect output_of("changes 1970-01 1") == """
      client,campaign,before,after,debit,credit
      Fizz,soda,0.00,300.00,300.00,0.00
      Stride,boots,0.00,60.00,60.00,0.00
      ,overhead,0.00,840.01,840.01,0.00

      """
  })
}

test "December is issued, revised for a new client and cost, and then corrected" with scenarios {
  with_december(() => {
    expect output_of("issue 2026-12 --cost 1000.01") == "Issued revision 1 of 2026-12.\n"
    expect output_of("campaign soda --client Pop --drop-folder /jobs/soda") == ""
    expect output_of("statement 2026-12 --cost 1100 --client Fizz") == """
      Machine time for 2026-12 (UTC)

      Revision      draft, after 1
      Cost          1,100.00
        Processor   770.00 (70%) for 20.00 CPU seconds
        Memory      330.00 for 20.00 MiB-hours
      Measured      0.01 of 744 hours, in 2 intervals
      Measurements  SHA-256 488ee79e6b4ed5fc0ff66326d4fe3c4c66f8225fa47a9998c90eb9a8a0b1da61

      Campaign  Client  CPU seconds  MiB-hours  Processor  Memory   Total
      cola      Fizz           2.00       2.00      77.00   33.00  110.00
      soda      Fizz           8.00       6.00     308.00   99.00  407.00
      Total                   10.00       8.00     385.00  132.00  517.00

      Changes since revision 1
        Client  Before   After  Debit  Credit
        Fizz    470.00  517.00  47.00    0.00

      Evidence for cola
        CPU seconds  MiB-hours  Share  Application  Evidence
               2.00       2.00    all  blender      tag: cola

      Evidence for soda
        CPU seconds  MiB-hours  Share  Application  Evidence
               4.00       4.00    all  blender      tag: soda
               4.00       2.00    1/2  ffmpeg       open files: /jobs/soda

      """

    expect output_of(
      "issue 2026-12 --cost 1100 --present-campaigns --reason \"Soda was Pop's, and the power bill came\""
    ) == "Issued revision 2 of 2026-12.\n"
    expect output_of(
      "correct 2026-12 --process 102@102 --to soda --reason \"Started in the wrong folder\""
    ) == "Saved correction #1 of 2026-12.\n"
    expect output_of("statement 2026-12 --revision 2") == """
      Machine time for 2026-12 (UTC)

      Revision      2
      Reason        Soda was Pop's, and the power bill came
      Cost          1,100.00
        Processor   770.00 (70%) for 20.00 CPU seconds
        Memory      330.00 for 20.00 MiB-hours
      Measured      0.01 of 744 hours, in 2 intervals
      Measurements  SHA-256 488ee79e6b4ed5fc0ff66326d4fe3c4c66f8225fa47a9998c90eb9a8a0b1da61

      Campaign  Client  CPU seconds  MiB-hours  Processor  Memory     Total
      cola      Fizz           2.00       2.00      77.00   33.00    110.00
      soda      Pop            4.00       4.00     154.00   66.00    220.00
      boots     Stride        10.00      10.00     385.00  165.00    550.00
      overhead                 4.00       4.00     154.00   66.00    220.00
      Total                   20.00      20.00     770.00  330.00  1,100.00

      Changes since revision 1
        Client      Before     After   Debit  Credit
        Fizz        470.00    110.00    0.00  360.00
        Pop           0.00    220.00  220.00    0.00
        Stride      330.00    550.00  220.00    0.00
        overhead    200.01    220.00   19.99    0.00
        Total     1,000.01  1,100.00  459.99  360.00

      Evidence for cola
        CPU seconds  MiB-hours  Share  Application  Evidence
               2.00       2.00    all  blender      tag: cola

      Evidence for soda
        CPU seconds  MiB-hours  Share  Application  Evidence
               4.00       4.00    all  blender      tag: soda

      Evidence for boots
        CPU seconds  MiB-hours  Share  Application  Evidence
               8.00       4.00    all  ffmpeg       open files: /jobs/boots
               2.00       6.00    all  blender      working folder: /jobs/boots

      Evidence for overhead
        CPU seconds  MiB-hours  Share  Application  Evidence
               4.00       4.00    all               the rest of the machine

      """

    expect output_of("changes 2026-12 2") == """
      client,campaign,before,after,debit,credit
      Fizz,cola,100.00,110.00,10.00,0.00
      Fizz,soda,370.00,0.00,0.00,370.00
      Pop,soda,0.00,220.00,220.00,0.00
      Stride,boots,330.00,550.00,220.00,0.00
      ,overhead,200.01,220.00,19.99,0.00

      """

    expect output_of("statement 2026-12 --client Pop") == """
      Machine time for 2026-12 (UTC)

      Revision      draft, after 2
      Cost          1,100.00
        Processor   770.00 (70%) for 20.00 CPU seconds
        Memory      330.00 for 20.00 MiB-hours
      Measured      0.01 of 744 hours, in 2 intervals
      Measurements  SHA-256 488ee79e6b4ed5fc0ff66326d4fe3c4c66f8225fa47a9998c90eb9a8a0b1da61

      Campaign  Client  CPU seconds  MiB-hours  Processor  Memory   Total
      soda      Pop            6.00      10.00     231.00  165.00  396.00
      Total                    6.00      10.00     231.00  165.00  396.00

      Changes since revision 2
        Client  Before   After   Debit  Credit
        Pop     220.00  396.00  176.00    0.00

      Evidence for soda
        CPU seconds  MiB-hours  Share  Application  Evidence
               4.00       4.00    all  blender      tag: soda
               2.00       6.00    all  blender      correction: #1

      Corrections
        #1  process 102@102 to soda
            reason: Started in the wrong folder

      """
  })
}

// A model of January's revisions, written from the rules for issuing.
type Advert = boots | soda | tea
type JanuaryPid = Int where 2 <= it <= 5

type Event =
  | sell(Advert, Payer)
  | toggle_folder(Advert)
  | correct(JanuaryPid, Advert)
  | withdraw_latest
  | issue(cost: u32?, cpu_percent: Percent?, is_present: Bool)

type Events = List<Event> where it.size <= 8

// Tea's folder is the stray process's.
data Roster { clients: Map<Advert, Payer>, with_folder: Set<Advert> }

data Fix { pid: Int, to: Advert, is_withdrawn: Bool = false }

data Agency {
  today: Roster,
  billed: Roster,
  cost: Int = 120_001,
  cpu_percent: Int = 70,
  fixes: List<Fix> = [],
  owed: Map<(Text, Text), Int> = Map(),  // by client and campaign, in the latest revision
  invoiced: Map<Text, Int> = Map(),      // each client's debits less its credits so far
  printed: List<(Text, Text)> = [],      // commands that read a revision, and their output
  revisions: Int = 0,
}

fn Agency.users_of(self, pid: Int) -> List<Advert> {
  if @fixes.last_where(fix => fix.pid == pid and not fix.is_withdrawn) is some(fix) {
    return [fix.to]
  }

  match pid {
    2 => [:soda]
    3 => @users_of(2)
    4 => [Advert.boots, :soda].filter(advert => @billed.with_folder.has(advert))
    else => [Advert.tea].filter(advert => @billed.with_folder.has(advert))
  }
}

// Each process has a tenth of the machine. Overhead's client is empty.
fn Agency.charges(self) -> Map<(Text, Text), Int> {
  cpu_pool = @cost * @cpu_percent / 100
  var charges = Map<(Text, Text), Int>()
  for advert, payer in @billed.clients {
    twentieths = [2, 3, 4, 5]
      .map(pid => @users_of(pid))
      .filter(users => users.has(advert))
      .sum(users => 2 / users.size)
    if twentieths == 0 { continue }
    charges[(payer.client, advert.name)] =
      cpu_pool * twentieths / 20 + (@cost - cpu_pool) * twentieths / 20
  }

  charges[("", "overhead")] = @cost - charges.values().sum()
  charges
}

// There are fewer than ten, so their numbers need no padding.
fn Agency.corrections_for(self, payer: Payer) -> List<Text> {
  var lines = List<Text>()
  for index, fix in @fixes {
    if @billed.clients[fix.to] != payer { continue }
    lines += ["  #{index + 1}  process {fix.pid}@100 to {fix.to.name}", "      reason: slip"]
    if fix.is_withdrawn { lines.push("      withdrawn: undone") }
  }

  lines
}

fn expected_change(before: Int, after: Int) -> List<Int> {
  if after > before {
    [before, after, after - before, 0]
  } else {
    [before, after, 0, before - after]
  }
}

fn owed_by(client: Str, owed: Map<(Text, Text), Int>) -> Int {
  owed.keys().filter(key => key.0 == client).sum(key => owed[key])
}

fn Agency.issue(edit self, options: Str) {
  draft = output_of("statement 1970-01 {options}")
  _ = output_of("{revise_january} {options}")
  @revisions += 1
  before = replace(edit @owed, @charges())
  full = @read(issued_statement(@revisions))
  if @revisions > 1 { expect draft.lines()[3..] == full.lines()[4..] }
  _ = @read(issued_evidence(@revisions))

  rows = csv.rows(@read("changes 1970-01 {@revisions}"), ',')[1..]
  keys = Set.of(before.keys() + @owed.keys()).keys().sorted_by(key => (key.0 == "", key))
  expect rows.map(row => (row[0], row[1], row[2..].map(amount => cents_in(amount)))) == keys.map(
    key => (key.0, key.1, expected_change(before.get(key) else 0, @owed.get(key) else 0))
  )
  for row in rows {
    @invoiced.get_or_insert(row[0], 0) += cents_in(row[4]) - cents_in(row[5])
  }

  expect @invoiced.values().sum() == @cost
  expect @invoiced.all((client, balance) => balance == owed_by(client, @owed))

  for payer in Payer.all {
    if not keys.any(key => key.0 == payer.client) { continue }
    own = @read("{issued_statement(@revisions)} --client {payer.client}")
    expect cents_in(total_in(own, "Total") else "") == owed_by(payer.client, @owed)
    expect Payer.all.all(other => other == payer or not own.contains(other.client))
    expect @billed.clients.all((advert, other) => other == payer or not own.contains(advert.name))
    expect corrections_in(own) == @corrections_for(payer)
    for statement in [own, full] {
      section = changes_in(statement) else continue
      row = section.lines().first_where(line => line.contains(payer.client)) else ""
      expect row.words().list()[1..].map(amount => cents_in(amount))
        == expected_change(owed_by(payer.client, before), owed_by(payer.client, @owed))
    }
  }
}

fn Agency.read(edit self, command: Str) -> Text {
  output = output_of(command)
  @printed.push((command, output))
  output
}

fn Agency.apply(edit self, event: Event) {
  match event {
    :sell(advert, payer) => {
      _ = output_of("campaign {advert.name} --client {payer.client}")
      @today.clients[advert] = payer
    }
    :toggle_folder(advert) => if @today.clients.has(advert) {
      folder = if advert == :tea { "/home/ann" } else { "/jobs/{advert.name}" }
      if @today.with_folder.add(advert) {
        _ = output_of("campaign {advert.name} --folder {folder}")
      } else {
        _ = output_of("campaign {advert.name} --drop-folder {folder}")
        _ = @today.with_folder.swap_remove(advert)
      }
    }
    :correct(pid, advert) => if @today.clients.has(advert) {
      _ = output_of("correct 1970-01 --process {pid}@100 --to {advert.name} --reason slip")
      @fixes.push(Fix { pid, to: advert })
    }
    :withdraw_latest => if @fixes.find_last_where(fix => not fix.is_withdrawn) is some(at) {
      _ = output_of("withdraw 1970-01 {at + 1} --reason undone")
      @fixes[at].is_withdrawn = true
    }
    :issue(cost, cpu_percent, is_present) => {
      var options = ""
      if cost is some(cents) {
        @cost = cents
        options += " --cost {cents / 100}.{(cents % 100).zero_pad(2)}"
      }

      if cpu_percent is some(percent) {
        @cpu_percent = percent
        options += " --cpu-percent {percent}"
      }

      if is_present {
        @billed = @today
        options += " --present-campaigns"
      }

      for advert, payer in @today.clients { _ = @billed.clients.get_or_insert(advert, payer) }
      @issue(options)
    }
  }
}

test "revisions match a plain model, add up for each client, and never change" (events: Events)
    with scenarios {
  set_time_limit(120s)
  with_january(() => {
    roster = Roster {
      clients: Map.of_pairs([(Advert.soda, Payer.fizz), (:boots, :stride)]),
      with_folder: Set.of([Advert.soda, :boots]),
    }

    var agency = Agency { today: roster, billed: roster }
    agency.issue("--cost 1200.01")
    for event in events { agency.apply(event) }
    agency.apply(:issue(none, none, each(false, true)))
    for (command, output) in agency.printed { expect output_of(command) == output }
  })
}
