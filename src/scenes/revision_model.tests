// A model of January's revisions, written from the rules for issuing.
import csv
import server/scenarios
import /src/printed_statement { cents_in, changes_in, corrections_in, total_in }
import /src/split { Percent }
import ./setup/books { output_of }
import ./setup/january { Payer, issued_evidence, issued_statement, revise_january, with_january }

type Advert = boots | soda | tea
type JanuaryPid = Int where 2 <= it <= 5

type Event =
  | sell(Advert, Payer)
  | toggle_folder(Advert)
  | correct(JanuaryPid, Advert)
  | withdraw_latest
  | issue(cost: u32?, cpu_percent: Percent?, is_present: Bool)

type Events = List<Event> where it.size <= 8

// Tea's folder is the stray process's.
data Roster { clients: Map<Advert, Payer>, with_folder: Set<Advert> }

data Fix { pid: Int, to: Advert, is_withdrawn: Bool = false }

data Agency {
  today: Roster,
  billed: Roster,
  cost: Int = 120_001,
  cpu_percent: Int = 70,
  fixes: List<Fix> = [],
  owed: Map<(Text, Text), Int> = Map(),  // by client and campaign, in the latest revision
  invoiced: Map<Text, Int> = Map(),      // each client's debits less its credits so far
  printed: List<(Text, Text)> = [],      // commands that read a revision, and their output
  revisions: Int = 0,
}

fn Agency.users_of(self, pid: Int) -> List<Advert> {
  if @fixes.last_where(fix => fix.pid == pid and not fix.is_withdrawn) is some(fix) {
    return [fix.to]
  }

  match pid {
    2 => [:soda]
    3 => @users_of(2)
    4 => [Advert.boots, :soda].filter(advert => @billed.with_folder.has(advert))
    else => [Advert.tea].filter(advert => @billed.with_folder.has(advert))
  }
}

// Each process has a tenth of the machine. Overhead's client is empty.
fn Agency.charges(self) -> Map<(Text, Text), Int> {
  cpu_pool = @cost * @cpu_percent / 100
  var charges = Map<(Text, Text), Int>()
  for advert, payer in @billed.clients {
    twentieths = [2, 3, 4, 5]
      .map(pid => @users_of(pid))
      .filter(users => users.has(advert))
      .sum(users => 2 / users.size)
    if twentieths == 0 { continue }
    charges[(payer.client, advert.name)] =
      cpu_pool * twentieths / 20 + (@cost - cpu_pool) * twentieths / 20
  }

  charges[("", "overhead")] = @cost - charges.values().sum()
  charges
}

// There are fewer than ten, so their numbers need no padding.
fn Agency.corrections_for(self, payer: Payer) -> List<Text> {
  var lines = List<Text>()
  for index, fix in @fixes {
    if @billed.clients[fix.to] != payer { continue }
    lines += ["  #{index + 1}  process {fix.pid}@100 to {fix.to.name}", "      reason: slip"]
    if fix.is_withdrawn { lines.push("      withdrawn: undone") }
  }

  lines
}

fn expected_change(before: Int, after: Int) -> List<Int> {
  if after > before {
    [before, after, after - before, 0]
  } else {
    [before, after, 0, before - after]
  }
}

fn owed_by(client: Str, owed: Map<(Text, Text), Int>) -> Int {
  owed.keys().filter(key => key.0 == client).sum(key => owed[key])
}

fn Agency.issue(edit self, options: Str) {
  draft = output_of("statement 1970-01 {options}")
  _ = output_of("{revise_january} {options}")
  @revisions += 1
  before = replace(edit @owed, @charges())
  full = @read(issued_statement(@revisions))
  if @revisions > 1 { expect draft.lines()[3..] == full.lines()[4..] }
  _ = @read(issued_evidence(@revisions))

  rows = csv.rows(@read("changes 1970-01 {@revisions}"), ',')[1..]
  keys = Set.of(before.keys() + @owed.keys()).keys().sorted_by(key => (key.0 == "", key))
  expect rows.map(row => (row[0], row[1], row[2..].map(amount => cents_in(amount)))) == keys.map(
    key => (key.0, key.1, expected_change(before.get(key) else 0, @owed.get(key) else 0))
  )
  for row in rows {
    @invoiced.get_or_insert(row[0], 0) += cents_in(row[4]) - cents_in(row[5])
  }

  expect @invoiced.values().sum() == @cost
  expect @invoiced.all((client, balance) => balance == owed_by(client, @owed))

  for payer in Payer.all {
    if not keys.any(key => key.0 == payer.client) { continue }
    own = @read("{issued_statement(@revisions)} --client {payer.client}")
    expect cents_in(total_in(own, "Total") else "") == owed_by(payer.client, @owed)
    expect Payer.all.all(other => other == payer or not own.contains(other.client))
    expect @billed.clients.all((advert, other) => other == payer or not own.contains(advert.name))
    expect corrections_in(own) == @corrections_for(payer)
    for statement in [own, full] {
      section = changes_in(statement) else continue
      row = section.lines().first_where(line => line.contains(payer.client)) else ""
      expect row.words().list()[1..].map(amount => cents_in(amount))
        == expected_change(owed_by(payer.client, before), owed_by(payer.client, @owed))
    }
  }
}

fn Agency.read(edit self, command: Str) -> Text {
  output = output_of(command)
  @printed.push((command, output))
  output
}

fn Agency.apply(edit self, event: Event) {
  match event {
    :sell(advert, payer) => {
      _ = output_of("campaign {advert.name} --client {payer.client}")
      @today.clients[advert] = payer
    }
    :toggle_folder(advert) => if @today.clients.has(advert) {
      folder = if advert == :tea { "/home/ann" } else { "/jobs/{advert.name}" }
      if @today.with_folder.add(advert) {
        _ = output_of("campaign {advert.name} --folder {folder}")
      } else {
        _ = output_of("campaign {advert.name} --drop-folder {folder}")
        _ = @today.with_folder.swap_remove(advert)
      }
    }
    :correct(pid, advert) => if @today.clients.has(advert) {
      _ = output_of("correct 1970-01 --process {pid}@100 --to {advert.name} --reason slip")
      @fixes.push(Fix { pid, to: advert })
    }
    :withdraw_latest => if @fixes.find_last_where(fix => not fix.is_withdrawn) is some(at) {
      _ = output_of("withdraw 1970-01 {at + 1} --reason undone")
      @fixes[at].is_withdrawn = true
    }
    :issue(cost, cpu_percent, is_present) => {
      var options = ""
      if cost is some(cents) {
        @cost = cents
        options += " --cost {cents / 100}.{(cents % 100).zero_pad(2)}"
      }

      if cpu_percent is some(percent) {
        @cpu_percent = percent
        options += " --cpu-percent {percent}"
      }

      if is_present {
        @billed = @today
        options += " --present-campaigns"
      }

      for advert, payer in @today.clients { _ = @billed.clients.get_or_insert(advert, payer) }
      @issue(options)
    }
  }
}

test "revisions match a plain model, add up for each client, and never change" (events: Events)
    with scenarios {
  set_time_limit(120s)
  with_january(() => {
    roster = Roster {
      clients: Map.of_pairs([(Advert.soda, Payer.fizz), (:boots, :stride)]),
      with_folder: Set.of([Advert.soda, :boots]),
    }

    var agency = Agency { today: roster, billed: roster }
    agency.issue("--cost 1200.01")
    for event in events { agency.apply(event) }
    agency.apply(:issue(none, none, each(false, true)))
    for (command, output) in agency.printed { expect output_of(command) == output }
  })
}
