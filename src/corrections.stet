// A month's corrections. They overrule the evidence, and are kept apart from the measurements.
import json { Json }
import time
import ./assignment { Assignment, Stake }
import ./refusal { Refusal }
import ./sample { Process }

// The intervals that a correction is about. They have to match every part that's given.
pub data Scope {
  process: Text? = none,
  application: Text? = none,
  tag: Text? = none,
  period: Period = Period {},
}

pub data Period { from: Moment? = none, until: Moment? = none }

// An interval goes by its end, so the times in a row of evidence select just that row's intervals.
pub fn Period.has(self, interval_end: Moment) -> Bool {
  (@from is not some(start) or start < interval_end)
    and (@until is not some(end) or interval_end <= end)
}

fn Scope.has(self, candidate: Process) -> Bool {
  (@process is none or @process == candidate.id())
    and (@application is none or @application == candidate.application)
    and (@tag is none or @tag == candidate.context.tag)
}

pub fn Scope.words(self) -> Text {
  var parts = List<Text>()
  if @process is some(id) { parts.push("process {id}") }
  if @application is some(name) { parts.push("application {name}") }
  if @tag is some(tag) { parts.push("tag {tag}") }
  if @period.from is some(start) { parts.push("from {time.format_ms(start)}") }
  if @period.until is some(end) { parts.push("until {time.format_ms(end)}") }
  parts.join(", ")
}

// When something was done, and why.
pub data Note { at: Moment, reason: Text }

pub type Targets = List<Text> where it.size > 0

pub data Correction { scope: Scope, campaigns: Targets, made: Note, withdrawn: Note? = none }

// Whether it applies to this process, in the interval that ends then.
pub spec fn Correction.applies(self, candidate: Process, interval_end: Moment) -> Bool {
  if @withdrawn is not none { return false }
  if @scope.process is some(id) and id != candidate.id() { return false }
  if @scope.application is some(name) and name != candidate.application { return false }
  if @scope.tag is some(tag) and candidate.context.tag != tag { return false }
  if @scope.period.from is some(start) and interval_end <= start { return false }
  if @scope.period.until is some(end) and interval_end > end { return false }
  true
}

// Corrections are numbered from 1, in the order that they were made. None is ever removed.
pub type Corrections { pub readonly all: List<Correction> = [] }

pub Corrections is Json { is_saved = true }

pub fn Corrections.new() -> Corrections { Corrections {} }

// Returns its number.
pub fn Corrections.add(edit self, take correction: Correction) -> Int {
  claim @all == old @all + [old correction] and result == @all.size

  @all.push(correction)
  @all.size
}

pub fn Corrections.withdraw(edit self, number: Int, take note: Note) {
  claim succeeds == (1 <= number <= @all.size and (old @all)[number - 1].withdrawn is none)
  claim if succeeds {
    @all[number - 1] == Correction { ..(old @all)[number - 1], withdrawn: old note }
  }

  claim if fails { @all == old @all }
  claim @all.size == old @all.size
  claim every i in 0..@all.size {
    if i != number - 1 { @all[i] == (old @all)[i] }
  }

  if not (1 <= number <= @all.size) { fail Refusal { message: "there's no correction {number}" } }
  edit correction = @all[number - 1]
  if correction.withdrawn is not none {
    fail Refusal { message: "correction {number} was already withdrawn" }
  }

  correction.withdrawn = note
}

// The latest correction that applies.
pub spec fn Corrections.in_force(self, process: Process, interval_end: Moment) -> Correction? {
  @all.last_where(correction => correction.applies(process, interval_end))
}

// What a correction says about one process.
pub data Ruling { period: Period, assignment: Assignment }

// Returns the rulings that stand, oldest first.
pub fn Corrections.rulings_on(self, process: Process) -> List<Ruling> {
  claim every ruling in result { ruling.assignment.basis == :correction }
  claim every interval_end: Moment {
    ruled(result, interval_end) == @in_force(process, interval_end)?.campaigns
  }

  // Each stake cites a correction that names its campaign.
  claim every ruling in result {
    every stake in ruling.assignment.stakes {
      any index, correction in @all {
        stake.source == "#{index + 1}" and correction.campaigns.has(stake.campaign)
      }
    }
  }

  var rulings = List<Ruling>()
  for index, correction in @all {
    invariant every interval_end: Moment {
      ruled(rulings, interval_end)
        == @all[..index].last_where(earlier => earlier.applies(process, interval_end))?.campaigns
    }

    if correction.withdrawn is not none or not correction.scope.has(process) { continue }
    stakes = correction.campaigns.map(campaign => {
      Stake { campaign, source: "#{index + 1}", detail: correction.made.reason }
    })

    assignment = Assignment { basis: :correction, stakes }
    rulings.push(Ruling { period: correction.scope.period, assignment })
  }

  rulings
}

spec fn ruled(rulings: [Ruling], interval_end: Moment) -> [Text]? {
  rulings.last_where(ruling => ruling.period.has(interval_end))?.assignment.campaigns()
}
