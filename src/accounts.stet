// The terms in which claims say where use has gone. None of this is built into the program.
import ./assignment { Assignment }
import ./sample { FinishedChildren, Reading, Sample }
import ./usage { Usage }

pub type Resource = cpu | memory

// One campaign's use of a resource, or with no campaign, all the sampled use of it.
pub data Account { resource: Resource, campaign: Text? = none }

pub spec fn amount(used: Usage, resource: Resource) -> Int {
  match resource {
    :cpu => used.cpu_micros
    :memory => used.memory_kib_seconds
  }
}

// All that a sample says that its processes used.
pub spec fn recorded_in(interval: Sample, resource: Resource) -> Int {
  in_readings(interval.readings, resource) + in_finished(interval.finished, resource)
}

pub spec fn in_readings(readings: [Reading], resource: Resource) -> Int {
  readings.sum(reading => amount(reading.used, resource))
}

pub spec fn in_finished(finished: [FinishedChildren], resource: Resource) -> Int {
  finished.sum(children => if resource == :cpu { children.cpu_micros } else { 0 })
}

// One reading, or one total for finished children, with its assignment.
pub data Piece { assignment: Assignment, used: Usage }

pub spec fn in_pieces(pieces: [Piece], resource: Resource) -> Int {
  pieces.sum(piece => amount(piece.used, resource))
}

// The account's equal parts of some use, each rounded down to a microsecond or a KiB-second.
pub spec fn Account.part_of(self, assignment: Assignment, used: Usage) -> Int {
  whole = amount(used, @resource)
  campaign = @campaign else return whole
  stakes_held(assignment, campaign) * (whole / assignment.stakes.size)
}

// The same, with each rounded up.
pub spec fn Account.most_of(self, assignment: Assignment, used: Usage) -> Int {
  whole = amount(used, @resource)
  campaign = @campaign else return whole
  stakes_held(assignment, campaign)
    * ((whole + assignment.stakes.size - 1) / assignment.stakes.size)
}

pub spec fn stakes_held(assignment: Assignment, campaign: Str) -> Int {
  assignment.stakes.count(stake => stake.campaign == campaign)
}

// Whether `total` has the account's part of each piece just once. Use that's shared is added up
// before it's divided, so a piece's fraction of a unit may or may not be in it.
pub spec fn Account.is_total(self, total: Int, pieces: [Piece]) -> Bool {
  pieces.sum(piece => @part_of(piece.assignment, piece.used))
    <= total
    <= pieces.sum(piece => @most_of(piece.assignment, piece.used))
}

// Adding a piece to a span raises each account's part of the span by its part of the piece.
pub proof fn parts_add_up(
  account: Account,
  assignment: Assignment,
  before: Usage,
  added: Usage,
  after: Usage,
) {
  require amount(after, account.resource)
    == amount(before, account.resource) + amount(added, account.resource)
  claim account.part_of(assignment, added)
    <= account.part_of(assignment, after) - account.part_of(assignment, before)
    <= account.most_of(assignment, added)
}

// Nothing is rounded in the total of the sampled use.
pub proof fn whole_is_exact(resource: Resource, total: Int, pieces: [Piece]) {
  require Account { resource }.is_total(total, pieces)
  claim total == in_pieces(pieces, resource)
}
