// A statement as it was issued. Its file has a line of JSON, after a line with that one's SHA-256.
import codec
import json { Json }
import sha256
import time
import ./campaigns { Catalog }
import ./changes { Comparison }
import ./corrections { Corrections }
import ./measurements { Condition }
import ./split { Cents, Percent }

// It needs no other file to be printed, not even the revision before it.
pub data Revision {
  month: time.YearMonth,
  number: Int,

  // What it was worked out from.
  cost: Cents,
  cpu_percent: Percent,
  catalog: Catalog,
  corrected: Corrections,
  condition: Condition,

  // The text is kept, so that not even a later version of the program can print it differently.
  compared: Comparison,
  in_full: Text,
  by_client: Map<Text, Text>,
}

Revision is Json { is_saved = true }

pub fn Revision.encode(self) -> Text {
  body = "{json.encode(self)}\n"
  "{checksum(body)}\n{body}"
}

// Returns none unless this is that revision, undamaged. A copy of another passes its own checksum.
pub fn decode(saved: [u8], month: time.YearMonth, number: Int) -> Revision? {
  (head, some(body)) = saved.cut('\n') else return none
  if head != checksum(body).bytes { return none }
  found = json.decode_saved<Revision>(body) catch _ { return none }
  if found.month == month and found.number == number { found } else { none }
}

fn checksum(body: [u8]) -> Text { codec.hex(sha256.sha256(body)) }
