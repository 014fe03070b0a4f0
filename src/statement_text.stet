// Lays out a statement for people to read.
import time
import unicode
import ./campaigns { Catalog, overhead }
import ./changes { Change, Comparison }
import ./client_corrections { Entry }
import ./corrections { Corrections, Note, Scope }
import ./measurements { Condition }
import ./names { Names }
import ./split { Charge, Money }
import ./statement { Share, Statement, Tally }
import ./usage { Quantity, Usage }

pub data Report {
  month: time.YearMonth,
  catalog: Catalog,
  corrected: Corrections,
  condition: Condition,
  tally: Tally,
  priced: Statement,
  edition: Edition,
}

// Which of a month's statements this is. A draft has the number that it would be issued under.
pub data Edition { number: Int, compared: Comparison, is_draft: Bool = true, reason: Text? = none }

// Returns none if the month was never issued.
fn Edition.words(self) -> Text? {
  if not @is_draft { return "{@number}" }
  if @number > 1 { "draft, after {@number - 1}" } else { none }
}

pub fn Report.in_full(self) -> Text {
  shares = @priced.shares.sorted_by(share => (@client_of(share), copy share.campaign))
  total = amounts(["Total", ""], @priced.whole, @priced.pools)
  all = shares + [@priced.overhead]
  var sections: List<Text> = [@heading(@edition.reason), @charges(all, total)]
  if @edition.number > 1 { sections.push(@edition.all_changes()) }
  sections += all.map(share => @evidence(share))
  if not @corrected.all.is_empty() { sections.push(@corrections()) }
  sections.join("\n")
}

// This lists no other client or campaign. So it leaves out the revision's reason, which may name
// one.
pub fn Report.for_client(self, client: Str, known: Names) -> Text {
  shares = @priced.shares.filter(share => @client_of(share) == client)
  var used = Usage {}
  for share in shares { used = used.plus(share.used) }
  charge = Charge {
    cpu: shares.sum(share => share.charge.cpu),
    memory: shares.sum(share => share.charge.memory),
  }

  total = amounts(["Total", ""], used, charge)
  var sections: List<Text> = [@heading(reason: none), @charges(shares, total)]
  if @edition.number > 1 { sections.push(@edition.changes_for(client)) }
  sections += shares.map(share => @evidence(share))
  entries = client_corrections.entries(@corrected, @catalog, known, client)
  if not entries.is_empty() { sections.push(corrections_for_client(entries)) }
  sections.join("\n")
}

fn Report.client_of(self, share: Share) -> Text {
  if share.campaign == overhead { return "" }
  @catalog.clients.get(share.campaign) else panic("a report's campaigns are all in its catalog")
}

fn Report.heading(self, reason: Text?) -> Text {
  pools = @priced.pools
  hours = ratio(@tally.measured.ms(), 3_600_000)
  var rows = List<List<Text>>()
  if @edition.words() is some(words) { rows.push(["Revision", words]) }
  if reason is some(words) { rows.push(["Reason", words]) }
  rows += [
    ["Cost", money(@priced.cost)],
    [
      "  Processor",
      "{money(pools.cpu)} ({@priced.cpu_percent}%) for {seconds(@priced.whole)} CPU seconds",
    ],
    ["  Memory", "{money(pools.memory)} for {mib_hours(@priced.whole)} MiB-hours"],
    [
      "Measured",
      "{hours} of {@month.last_day().day * 24} hours, in {@tally.intervals.with_noun("interval", "intervals")}",
    ],
    ["Measurements", "SHA-256 {@condition.sha256}"],
  ]

  for name, count in @condition.damaged_lines {
    rows.push(["INCOMPLETE", "{name}: damaged lines left out: {count}"])
  }

  "Machine time for {@month} (UTC)\n\n{unicode.format_table(rows, [])}"
}

fn Report.charges(self, shares: [Share], total: List<Text>) -> Text {
  var rows: List<List<Text>> = [
    ["Campaign", "Client", "CPU seconds", "MiB-hours", "Processor", "Memory", "Total"],
  ]
  for share in shares {
    rows.push(amounts([share.campaign, @client_of(share)], share.used, share.charge))
  }

  rows.push(total)
  unicode.format_table(rows, [:left, :left, :right, :right, :right, :right, :right])
}

fn amounts(labels: List<Text>, used: Usage, charge: Charge) -> List<Text> {
  labels + [
    seconds(used),
    mib_hours(used),
    money(charge.cpu),
    money(charge.memory),
    money(charge.total()),
  ]
}

fn Edition.all_changes(self) -> Text {
  var lines = @compared.by_client().map(row => (copy row.client, row.change.columns()))
  lines.push((overhead, @compared.for_overhead().columns()))
  totals = List.filled_by(4, column => lines.sum(line => line.1[column]))
  lines.push(("Total", totals))
  @changes(lines)
}

fn Edition.changes_for(self, client: Str) -> Text {
  @changes([(client, @compared.for_client(client).columns())])
}

fn Edition.changes(self, lines: [(Text, List<Int>)]) -> Text {
  var rows: List<List<Text>> = [["", "Client", "Before", "After", "Debit", "Credit"]]
  for (name, columns) in lines { rows.push(["", name] + columns.map(cents => money(cents))) }
  laid_out = unicode.format_table(rows, [:left, :left, :right, :right, :right, :right])
  "Changes since revision {@number - 1}\n{laid_out}"
}

fn Report.evidence(self, share: Share) -> Text {
  var rows: List<List<Text>> = [
    ["", "CPU seconds", "MiB-hours", "Share", "Application", "Evidence"],
  ]
  for (evidence, used) in @tally.evidence_for(share.campaign) {
    part = if evidence.shared_by == 1 { "all" } else { "1/{evidence.shared_by}" }
    why = if evidence.source == "" { "" } else { ": {evidence.source}" }
    rows.push([
      "",
      seconds(used),
      mib_hours(used),
      part,
      evidence.application,
      evidence.basis.words + why,
    ])
  }

  if share.campaign == overhead {
    rest = @tally.unsampled()
    rows.push(["", seconds(rest), mib_hours(rest), "all", "", "the rest of the machine"])
  }

  "Evidence for {share.campaign}\n{unicode.format_table(rows, [:left, :right, :right, :right])}"
}

fn Report.corrections(self) -> Text {
  var rows = List<List<Text>>()
  for index, correction in @corrected.all {
    rows.push(first_row(index + 1, correction.scope, correction.campaigns))
    rows.push(["", "", noted("made", correction.made)])
    if correction.withdrawn is some(note) { rows.push(["", "", noted("withdrawn", note)]) }
  }

  "Corrections\n{unicode.format_table(rows, [])}"
}

fn corrections_for_client(entries: [Entry]) -> Text {
  var rows = List<List<Text>>()
  for entry in entries {
    rows.push(first_row(entry.number, entry.scope, entry.campaigns))
    rows.push(["", "", "reason: {entry.reason}"])
    if entry.withdrawal is some(reason) { rows.push(["", "", "withdrawn: {reason}"]) }
  }

  "Corrections\n{unicode.format_table(rows, [])}"
}

// What a correction picked, and where that went.
fn first_row(number: Int, scope: Scope, to: [Text]) -> List<Text> {
  ["", "#{number}", "{scope.words()} to {to.join(", ")}"]
}

fn noted(action: Str, note: Note) -> Text { "{action} on {time.date(note.at)}: {note.reason}" }

fn money(cents: Int) -> Text { Money.units(cents).text().with_commas() }
fn seconds(used: Usage) -> Text { ratio(used.cpu_micros, 1_000_000) }
fn mib_hours(used: Usage) -> Text { ratio(used.memory_kib_seconds, 1024 * 3600) }

// Prints it to two decimal places.
fn ratio(amount: Quantity, unit: Int) -> Text {
  hundredths = amount.mul_div(100, unit, :half_even) else panic("every unit is over 100")
  "{(hundredths / 100).with_commas()}.{(hundredths % 100).zero_pad(2)}"
}
