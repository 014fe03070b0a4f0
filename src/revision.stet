// A statement as it was issued. Its file has a line of JSON, after a line with that one's SHA-256.
import codec
import json { Json }
import sha256
import time
import ./campaigns { Catalog }
import ./changes { Charges, Comparison }
import ./corrections { Corrections }
import ./measurements { Condition }
import ./split { Cents, Percent }

// It needs no other file to be printed, not even the revision before it.
pub data Revision {
  month: time.YearMonth,
  number: Int,

  // What it was worked out from.
  cost: Cents,
  cpu_percent: Percent,
  catalog: Catalog,
  corrected: Corrections,
  condition: Condition,

  // The text is kept, so that not even a later version of the program can print it differently.
  compared: Comparison,
  in_full: Text,
  by_client: Map<Text, Text>,
}

Revision is Json { is_saved = true }

// Whether it charges its whole cost, and is compared with just what the one before it charged.
pub spec fn Revision.follows(self, earlier: Revision?) -> Bool {
  is_next = match earlier {
    some(last) => @number == last.number + 1 and @compared.before == last.compared.after
    none => @number == 1 and @compared.before == Charges {}
  }

  is_next and @compared.after.total() == @cost
}

spec fn is_history(all: [Revision]) -> Bool {
  all.size > 0 and all[0].follows(none) and every i in 1..all.size { all[i].follows(all[i - 1]) }
}

// A client's debits less its credits, over all of a month's revisions, are its latest charge.
pub proof fn revisions_add_up(all: [Revision], client: Text) {
  require is_history(all)
  claim all.sum(one => one.compared.rise_for(client))
    == all[all.size - 1].compared.after.owed_by(client)

  if all.size > 1 { revisions_add_up(all[..all.size - 1], client) }
}

// What a revision's debits and credits settle is the change in cost.
pub proof fn changes_match_the_cost(all: [Revision], at: Int) {
  require is_history(all) and 0 <= at < all.size
  claim all[at].compared.after.total() - all[at].compared.before.total()
    == all[at].cost - if at == 0 { 0 } else { all[at - 1].cost }
}

pub fn Revision.encode(self) -> Text {
  body = "{json.encode(self)}\n"
  "{checksum(body)}\n{body}"
}

// Returns none unless this is that revision, undamaged. A copy of another passes its own checksum.
pub fn decode(saved: [u8], month: time.YearMonth, number: Int) -> Revision? {
  (head, some(body)) = saved.cut('\n') else return none
  if head != checksum(body).bytes { return none }
  found = json.decode_saved<Revision>(body) catch _ { return none }
  if found.month == month and found.number == number { found } else { none }
}

fn checksum(body: [u8]) -> Text { codec.hex(sha256.sha256(body)) }
