// machine-time LEDGER COMMAND
//
// Reads the command line, and hands each command to the modules that carry it out.
import cli
import io
import system
import time
import unicode
import ./campaigns { CampaignId }
import ./correcting
import ./corrections { Period, Scope, Targets }
import ./draft { CostNeeded, Terms }
import ./issuing
import ./ledger { Ledger }
import ./measurements { Condition }
import ./recorder
import ./reports
import ./split { Money, Percent }

// Nothing else writes to the ledger.
claim never uses files except [
  files.read,
  Ledger.change_catalog,
  Ledger.change_corrections,
  issuing.issue,
  recorder.record,
]

// Divides a workstation's processor and memory use among client campaigns.
data Options {
  ledger: cli.File,  // the folder for campaigns, measurements, corrections and revisions
  command: Command,
}

type Command =
  | campaign(id: CampaignId, CampaignOptions)  // add a campaign, or change one
  | campaigns  // list the campaigns and their folders
  | record(applications: Applications, RecordOptions)  // sample these programs and what they start
  | statement(month: time.YearMonth, StatementOptions)  // split a month's cost
  | evidence(month: time.YearMonth, EvidenceOptions)  // print each assignment in a month, as CSV
  | correct(month: time.YearMonth, CorrectOptions)  // assign some recorded use differently
  | withdraw(month: time.YearMonth, number: Int, WithdrawOptions)  // take a correction back
  | issue(month: time.YearMonth, IssueOptions)  // save a month's statement as its next revision
  | changes(month: time.YearMonth, number: Int)  // print a revision's debits and credits, as CSV

data CampaignOptions {
  client: Text?,            // who pays for it
  folders: List<cli.File>,  // add a project folder
  dropped: List<cli.File>,  // remove a project folder
}

type Applications = List<Application> where it.size > 0

type Application = Text
  where not it.is_empty() and not it.contains("/"), "must be a program's name, without its folder"

data RecordOptions {
  period: Spacing = 10s,  // the time between samples
  count: Count?,          // stop after this many
}

type Spacing = Duration where it > 0s, "must be more than 0s"
type Count = Int where it >= 1

data StatementOptions {
  cost: Cost?,              // what the machine cost that month (as last issued by default)
  cpu_percent: Percent?,    // how much of that is for the processor (as last issued, or else 70)
  client: Text?,            // show only this client's campaigns
  present_campaigns: Bool,  // use today's clients and folders, and not those last issued
  revision: Int?,           // print this revision as it was issued
}
  where revision is none or (cost is none and cpu_percent is none and not present_campaigns),
    "--revision can't be given with --cost, --cpu-percent or --present-campaigns"

type Cost = Money where it >= 0, "can't be negative"

data EvidenceOptions {
  campaign: Text?,          // only this campaign's, or overhead's
  present_campaigns: Bool,  // use today's clients and folders, and not those last issued
  revision: Int?,           // the rows behind this revision
}
  where revision is none or not present_campaigns,
    "--revision can't be given with --present-campaigns"

data CorrectOptions {
  process: Text?,      // this process, as the evidence names it
  application: Text?,  // this application's processes
  tag: Text?,          // the processes with exactly this tag
  from: Moment?,       // only intervals that end after this time
  until: Moment?,      // only intervals that end by this time
  to: Targets,         // a campaign or overhead; with several, they share equally
  reason: Reason,
}
  where process is not none or application is not none or tag is not none,
    "a --process, an --application or a --tag is needed"

data WithdrawOptions { reason: Reason }

data IssueOptions {
  cost: Cost?,              // what the machine cost that month (as last issued by default)
  cpu_percent: Percent?,    // how much of that is for the processor (as last issued, or else 70)
  reason: Reason?,          // why it's revised, which each revision after the first needs
  present_campaigns: Bool,  // use today's clients and folders, and not those last issued
  as_found: Bool,           // accept measurements that are damaged, or have changed
}

type Reason = Text where not it.is_blank(), "can't be blank"

Options is cli.Cli { ledger as "LEDGER", command as "COMMAND" }

CampaignOptions is cli.Cli {
  client as "--client NAME"
  folders as "--folder FOLDER"
  dropped as "--drop-folder FOLDER"
}

RecordOptions is cli.Cli { period as "--every DURATION" }
StatementOptions is cli.Cli { cost as "--cost AMOUNT", client as "--client NAME" }
IssueOptions is cli.Cli { cost as "--cost AMOUNT", reason as "--reason TEXT" }
EvidenceOptions is cli.Cli { campaign as "--campaign ID" }

CorrectOptions is cli.Cli {
  process as "--process PID@START"
  application as "--application NAME"
  tag as "--tag TAG"
  from as "--from TIME"
  until as "--until TIME"
  to as "--to CAMPAIGN"
}

// The kernel reports real paths, so links are resolved here, once. A folder that's missing, as when
// it has been archived, is taken as it's written.
fn real_folder(folder: cli.File) -> Text {
  io.real_path(folder.path()) catch io.Error { reason: :missing, .. } {
    folder.text().trim_suffix("/")
  }
}

fn change_campaign(books: Ledger, id: CampaignId, options: CampaignOptions) {
  added = options.folders.map(folder => real_folder(folder))

  // One that can't be reached any more can still be dropped, by the path that's listed.
  dropped = options.dropped.map(folder => {
    written = copy folder.text().trim_suffix("/")
    (written, real_folder(folder) catch _ { written })
  })

  books.change_catalog((edit catalog) => {
    catalog.register(id, options.client)

    // A folder may have been replaced by a link since it was added.
    for (written, real) in dropped {
      catalog.drop_folder(id, if catalog.folders.has(written) { written } else { real })
    }

    for folder in added { catalog.add_folder(id, folder) }
  })
}

fn print_statement(books: Ledger, month: time.YearMonth, options: StatementOptions) -> Condition {
  StatementOptions { cost, cpu_percent, client, present_campaigns, revision } = options
  if revision is some(number) {
    return reports.print_issued_statement(books.revision(month, number), client)
  }

  terms = Terms { cost: cost?.units, cpu_percent, uses_present_campaigns: present_campaigns }
  reports.print_statement(books, month, terms, client)
}

fn print_evidence(books: Ledger, month: time.YearMonth, options: EvidenceOptions) -> Condition {
  if options.revision is some(number) {
    return reports.print_issued_evidence(books, books.revision(month, number), options.campaign)
  }

  reports.print_evidence(books, month, options.present_campaigns, options.campaign)
}

// Returns the exit code of a report, which is 3 if it had to leave out damaged measurements.
fn report_damage(condition: Condition) -> u8 {
  for name, count in condition.damaged_lines {
    Log.line("machine-time: {name}: damaged lines left out: {count}")
  }

  if condition.damaged_lines.is_empty() { 0 } else { 3 }
}

// Says what has been saved. That can't fail, since whoever tried again would save it twice.
fn announce(message: Str) {
  io.write_stdout("{message}\n") catch _ { io.print_error(message) }
}

fn run(books: Ledger, command: Command) -> u8 {
  match command {
    :campaign(id, options) => change_campaign(books, id, options)
    :campaigns => io.write_stdout(unicode.format_table(books.catalog().rows(), []))
    :record(applications, options) =>
      recorder.record(books, applications, options.period, options.count)
    :statement(month, options) => return report_damage(print_statement(books, month, options))
    :evidence(month, options) => return report_damage(print_evidence(books, month, options))
    :correct(month, CorrectOptions { process, application, tag, from, until, to, reason }) => {
      scope = Scope { process, application, tag, period: Period { from, until } }
      number = correcting.correct(books, month, scope, to, reason)
      announce("Saved correction #{number} of {month}.")
    }
    :withdraw(month, number, options) => correcting.withdraw(books, month, number, options.reason)
    :issue(month, IssueOptions { cost, cpu_percent, reason, present_campaigns, as_found }) => {
      terms = Terms { cost: cost?.units, cpu_percent, uses_present_campaigns: present_campaigns }
      number = issuing.issue(books, month, terms, reason, as_found)
      announce("Issued revision {number} of {month}.")
    }
    :changes(month, number) =>
      return report_damage(reports.print_changes(books.revision(month, number)))
  }

  0
}

fn main() -> u8 {
  options = cli.read<Options>("machine-time", reject_repeats: true) catch e { return cli.report(e) }

  // The ledger names clients, and the files that people had open.
  system.private_file_modes()
  run(Ledger { folder: options.ledger.path() }, options.command) catch e {
    match e {
      // Only the ledger can tell whether it may be left out.
      CostNeeded(_) => cli.report(cli.invalid("machine-time", "--cost is needed"))
      else => io.report(1, "machine-time: {e}")
    }
  }
}
