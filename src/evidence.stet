// The evidence in full, as CSV: a row for each campaign's stake in each span.
import printf
import time
import ./spreadsheet
import ./timeline { Span }

const columns: List<Text> = [
  "campaign", "application", "process", "name", "from", "until", "basis", "source", "detail",
  "shared_by", "cpu_seconds", "memory_kib_seconds",
]

pub fn heading() -> Text {
  var rows = spreadsheet.writer()
  rows.write_row(columns)
  rows.take_text()
}

// Gives only the rows for `campaign`, if there is one.
pub fn rows_of(span: Span, campaign: Text?) -> Text {
  var rows = spreadsheet.writer()
  stakes = span.assignment.stakes
  used = span.used.divided(stakes.size)
  for stake in stakes {
    if campaign is some(wanted) and stake.campaign != wanted { continue }
    rows.write_row([
      stake.campaign,
      span.process.application,
      span.process.id(),
      printf.replace_control_chars(span.process.name),
      time.format_ms(span.from),
      time.format_ms(span.until),
      span.assignment.basis.words,
      printf.replace_control_chars(stake.source),
      printf.replace_control_chars(stake.detail),
      "{stakes.size}",
      "{used.cpu_micros / 1_000_000}.{(used.cpu_micros % 1_000_000).zero_pad(6)}",
      "{used.memory_kib_seconds}",
    ])
  }

  rows.take_text()
}
