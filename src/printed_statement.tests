// Reads the parts of a printed statement back, for tests to look at.

// A row in the table of charges, as it's printed.
pub data ChargeRow { cpu_seconds: Text, processor: Text, memory: Text, total: Text }

// The label is a campaign, overhead or Total.
pub fn row_in(statement: Str, label: Str) -> ChargeRow? {
  line = try statement.lines().first_where(one => one.starts_with("{label} "))
  words = line.words().list()
  [cpu_seconds, _mib_hours, processor, memory, total] =
    words.last_items(5) else panic("a row has five amounts")
  ChargeRow { cpu_seconds, processor, memory, total }
}

pub fn total_in(statement: Str, label: Str) -> Text? { row_in(statement, label)?.total }

pub fn cents_in(amount: Str) -> Int {
  amount.replace(",", "").replace(".", "").to_int() else panic("it's an amount")
}

// Returns the section that compares a statement with the revision before it.
pub fn changes_in(statement: Str) -> Text? {
  section = try statement.split_text("\n\n").first_where(part => part.starts_with("Changes since"))
  copy section.trim_end()
}

// Returns the lines under a statement's heading of Corrections.
pub fn corrections_in(statement: Str) -> List<Text> {
  (_, some(section)) = statement.cut_text("\n\nCorrections\n") else return []
  section.lines().map(line => copy line)
}
