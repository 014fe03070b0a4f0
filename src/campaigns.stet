// The campaigns, their clients and their project folders.
import json { Json }
import ./refusal { Refusal }

// The word that stands for overhead wherever a campaign could be named.
pub const overhead = "overhead"

pub type CampaignId = Text
  where is_campaign_id(it), "must be letters, digits, dots, dashes or underscores, but not overhead"

fn is_campaign_id(text: Str) -> Bool {
  not text.is_empty()
    and text != overhead
    and text.bytes.all(byte => byte.is_letter() or byte.is_digit() or byte is '-' | '_' | '.')
}

pub data Catalog {
  clients: Map<CampaignId, Text> = Map(),
  folders: Map<Text, CampaignId> = Map(),  // by absolute path, with links resolved
}

pub Catalog is Json { is_saved = true }

// Returns a copy that has no trace of the order in which things were added.
pub fn Catalog.in_order(self) -> Catalog {
  claim result == self

  Catalog {
    clients: Map.of_pairs(sorted_pairs(@clients)),
    folders: Map.of_pairs(sorted_pairs(@folders)),
  }
}

fn sorted_pairs<K: Key + Copy + Ordered, V: Copy>(map: Map<K, V>) -> List<(K, V)> {
  map.keys().sorted().map(key => (key, map[key]))
}

pub proof fn order_is_forgotten(a: Catalog, b: Catalog) {
  require a == b
  claim identical(a.in_order(), b.in_order())

  same_members_sorted(a.clients.keys().sorted(), b.clients.keys().sorted(), (x, y) => x < y)
  same_members_sorted(a.folders.keys().sorted(), b.folders.keys().sorted(), (x, y) => x < y)
  prove identical(sorted_pairs(a.clients), sorted_pairs(b.clients))
  prove identical(sorted_pairs(a.folders), sorted_pairs(b.folders))
}

// Adds a campaign, or changes its client. A campaign that exists needn't name its client again.
pub fn Catalog.register(edit self, campaign: CampaignId, client: Text?) {
  if client is some(name) {
    if name.is_blank() { fail Refusal { message: "--client can't be blank" } }
    @clients[campaign] = name
  } else if not @clients.has(campaign) {
    fail Refusal { message: "{campaign} is new, so it needs a --client" }
  }
}

// Returns these clients and folders, and each campaign that only `present` has, without its
// folders.
pub fn Catalog.with_newcomers_from(self, present: Catalog) -> Catalog {
  claim result.folders == @folders
  claim every campaign: Text {
    result.clients.get(campaign) == (@clients.get(campaign) else present.clients.get(campaign))
  }

  var clients = @clients
  for campaign, client in present.clients {
    invariant every other: Text {
      clients.get(other)
        == (@clients.get(other)
          else if _rest.has(other) { none } else { present.clients.get(other) })
    }

    if not clients.has(campaign) { clients[campaign] = client }
  }

  Catalog { clients, folders: @folders }
}

// Fails unless `name` is a campaign, or overhead.
pub fn Catalog.check_name(self, name: Str) {
  if name != overhead and not @clients.has(name) {
    fail Refusal { message: "there's no campaign called {name}" }
  }
}

pub fn unknown_client(name: Str) -> Refusal {
  Refusal { message: "there's no client called {name}" }
}

pub fn Catalog.add_folder(edit self, campaign: CampaignId, folder: Str) {
  claim if succeeds { @folders.get(folder) == campaign }

  // No campaign loses a folder to another, and none gains one that it didn't ask for.
  claim every other: Text {
    if other != folder or (old @folders).has(other) {
      @folders.get(other) == (old @folders).get(other)
    }
  }

  if not is_plain_path(folder) {
    fail Refusal { message: "{folder} isn't the full path of a folder below /" }
  }

  if @folders.get(folder) is some(owner) and owner != campaign {
    fail Refusal { message: "{folder} already belongs to {owner}" }
  }

  @folders[folder] = campaign
}

pub fn Catalog.drop_folder(edit self, campaign: CampaignId, folder: Str) {
  claim succeeds == ((old @folders).get(folder) == campaign)
  claim every other: Text {
    @folders.get(other)
      == if succeeds and other == folder { none } else { (old @folders).get(other) }
  }

  if @folders.get(folder) != campaign {
    fail Refusal { message: "{folder} isn't one of {campaign}'s folders" }
  }

  _ = @folders.swap_remove(folder)
}

// Whether a path is spelled as the kernel spells them, so that it can be compared as text.
fn is_plain_path(path: Str) -> Bool {
  names = path.strip_prefix("/") else return false
  names.split('/').all(name => name != "" and name != "." and name != "..")
}

pub data Project { folder: Text, campaign: Text }

// Returns the innermost project folder that `path` is, or is inside.
pub fn Catalog.project_of(self, path: Str) -> Project? {
  claim if result is some(project) {
    @folders.get(project.folder) == project.campaign and is_within(path, project.folder)
  }

  // If any project folder is around it, one is found, and none is further in than that one.
  claim every other, _ in @folders {
    if is_within(path, other) {
      result is some(project) and other.size <= project.folder.size
    }
  }

  var folder: Str = path
  loop {
    if @folders.get(folder) is some(campaign) { return Project { folder, campaign } }
    (above, some(_)) = folder.cut_last('/') else return none
    folder = above
  }
}

spec fn is_within(path: Str, folder: Str) -> Bool {
  path.starts_with(folder) and (path.size == folder.size or path[folder.size] == '/')
}

// Returns a heading, and then a row for each folder, or for a campaign that has none.
pub fn Catalog.rows(self) -> List<List<Text>> {
  var rows: List<List<Text>> = [["Campaign", "Client", "Folder"]]
  for campaign in @clients.keys().sorted() {
    client = @clients[campaign]
    folders = @folders.keys().filter(folder => @folders[folder] == campaign).sorted()
    if folders.is_empty() { rows.push([campaign, client]) }
    for folder in folders { rows.push([campaign, client, folder]) }
  }

  rows
}
