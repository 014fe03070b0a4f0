// The rules that say whose work a process was doing.
import ./campaigns { Catalog, overhead }
import ./sample { Context }

// Why some use is assigned as it is. The kinds of evidence are listed strongest first.
pub table Basis     | words: Str {
  correction        | "correction"
  tag               | "tag"
  open_files        | "open files"
  folder            | "working folder"
  parent            | "parent"
  no_evidence       | "no evidence"
  finished_children | "finished children"
}

// One equal part of a process's use.
pub data Stake {
  campaign: Text,     // or `overhead`
  source: Text,       // the tag or project folder that points to it
  detail: Text = "",  // what exactly was seen, such as one of the open files
}

pub type Stakes = List<Stake> where it.size > 0

pub data Assignment { basis: Basis, stakes: Stakes }

// Who pays, with an item for each equal part.
pub spec fn Assignment.campaigns(self) -> [Text] { @stakes.map(stake => stake.campaign) }

// Returns what a process's own tag, files or folder say, if they say anything.
pub fn by_own_evidence(catalog: Catalog, context: Context) -> Assignment? {
  claim result?.basis == strongest_evidence(catalog, context)

  claim if context.tag is some(tag) {
    result is some(found) and is_one_stake_per_name(found.stakes, catalog, names_in(tag))
  }

  // No client pays for a process whose tag leaves its campaign out, whatever else the process
  // shows.
  claim if context.tag is some(tag) and result is some(found) {
    every stake in found.stakes {
      stake.campaign == overhead or is_named_in(tag, stake.campaign)
    }
  }

  // Every campaign with a file open has a stake, and no other does.
  claim if result is some(found) and found.basis == :open_files {
    is_one_stake_each(found.stakes, catalog, context.open_files)
  }

  claim if result is some(found) and found.basis == :folder {
    context.folder is some(folder)
      and found.stakes.size == 1
      and catalog.project_of(folder)?.campaign == found.stakes[0].campaign
  }

  if context.tag is some(tag) {
    return Assignment { basis: :tag, stakes: tagged(catalog, tag) }
  }

  if Stakes.of(open_projects(catalog, context.open_files)) is some(stakes) {
    return Assignment { basis: :open_files, stakes }
  }

  folder = try context.folder
  project = try catalog.project_of(folder)
  stake = Stake { campaign: project.campaign, source: project.folder, detail: folder }
  Assignment { basis: :folder, stakes: [stake] }
}

spec fn strongest_evidence(catalog: Catalog, context: Context) -> Basis? {
  if context.tag is not none {
    :tag
  } else if any file in context.open_files { catalog.project_of(file) is not none } {
    :open_files
  } else if context.folder is some(folder) and catalog.project_of(folder) is not none {
    :folder
  } else {
    none
  }
}

// A tag may name several campaigns, with commas between them. A name that isn't known goes to
// overhead and not to weaker evidence, since it says that the work was somebody else's.
fn tagged(catalog: Catalog, tag: Str) -> Stakes {
  claim is_one_stake_per_name(result, catalog, names_in(tag))

  names = names_in(tag)
  if names.is_empty() { return [not_a_campaign(tag)] }
  names.map(name => {
    if catalog.clients.has(name) or name == overhead {
      Stake { campaign: name, source: name }
    } else {
      not_a_campaign(name)
    }
  })
}

fn not_a_campaign(name: Str) -> Stake {
  Stake { campaign: overhead, source: "{name} (not a campaign)" }
}

spec fn is_one_stake_per_name(stakes: [Stake], catalog: Catalog, names: [Text]) -> Bool {
  if names.size == 0 { return stakes.size == 1 and stakes[0].campaign == overhead }
  stakes.size == names.size and every i, name in names {
    stakes[i].campaign == if catalog.clients.has(name) { name } else { overhead }
  }
}

// Returns each of a tag's names once, and in order, so that it doesn't matter how they were listed.
fn names_in(tag: Str) -> List<Text> {
  claim every name in result { is_named_in(tag, name) }
  claim every name: Text {
    if is_named_in(tag, name) { result.has(name) }
  }

  claim every j in 0..result.size {
    every i in 0..j { result[i] < result[j] }
  }

  var names = tag.split(',').map(name => copy name.trim()).filter(name => name != "").sorted()
  names.dedup()
  names
}

// A name is what's between commas, without the space around it.
spec fn is_named_in(tag: Str, name: Str) -> Bool {
  name != "" and any part in tag.parts(',') { part.trim() == name }
}

// Returns one stake for each campaign that has a file open, however many it has.
fn open_projects(catalog: Catalog, files: [Text]) -> List<Stake> {
  claim is_one_stake_each(result, catalog, files)

  var stakes = List<Stake>()
  for file in files {
    project = catalog.project_of(file) else continue
    if not stakes.any(stake => stake.campaign == project.campaign) {
      stakes.push(Stake { campaign: project.campaign, source: project.folder, detail: file })
    }
  }

  stakes
}

spec fn is_one_stake_each(stakes: [Stake], catalog: Catalog, files: [Text]) -> Bool {
  leaves_none_out = every file in files {
    if catalog.project_of(file) is some(project) {
      stakes.any(stake => stake.campaign == project.campaign)
    }
  }

  has_evidence = every stake in stakes {
    files.has(stake.detail) and catalog.project_of(stake.detail)?.campaign == stake.campaign
  }

  has_no_repeats = every i in 0..stakes.size {
    every j in 0..i { stakes[i].campaign != stakes[j].campaign }
  }

  leaves_none_out and has_evidence and has_no_repeats
}

// Returns a child's assignment, given that of the ancestor called `name`.
pub fn Assignment.inherited(self, name: Str, id: Str) -> Assignment {
  claim result.basis == :parent
  claim result.campaigns() == @campaigns()

  stakes = @stakes.map(stake => Stake {
    campaign: stake.campaign,
    source: "{name}, by {@basis.words} {stake.source}",
    detail: "process {id}",
  })

  Assignment { basis: :parent, stakes }
}

// The working folder is shown, as a hint to whoever looks for use to correct.
pub fn without_evidence(context: Context) -> Assignment {
  stake = Stake { campaign: overhead, source: "", detail: context.folder else "" }
  Assignment { basis: :no_evidence, stakes: [stake] }
}

// The order of the stakes doesn't matter, and nor does the evidence for them.
pub fn Assignment.has_same_campaigns(self, other: Assignment) -> Bool {
  @stakes.all(stake => other.names(stake.campaign))
    and other.stakes.all(stake => @names(stake.campaign))
}

fn Assignment.names(self, campaign: Str) -> Bool {
  @stakes.any(stake => stake.campaign == campaign)
}

// Returns the assignment of finished children that follow the parent called `name`.
pub fn Assignment.for_finished_children(self, name: Str) -> Assignment {
  stakes = @stakes.map(stake => Stake {
    ..stake,
    source: if @basis == :no_evidence {
      "{name}, with no evidence"
    } else {
      "{name}, by {@basis.words} {stake.source}"
    },
  })

  Assignment { basis: :finished_children, stakes }
}

// Returns the assignment of finished children that can't follow the parent called `name`, since the
// one called `id` had other campaigns.
pub fn for_mixed_children(name: Str, id: Str) -> Assignment {
  source = "{name}, whose jobs had other campaigns"
  Assignment {
    basis: :finished_children,
    stakes: [Stake { campaign: overhead, source, detail: "process {id}" }],
  }
}
