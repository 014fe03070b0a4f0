// Which of a month's corrections a client is told about, and what it's shown of each.
import ./campaigns { Catalog, overhead }
import ./corrections { Correction, Corrections, Scope }
import ./names { Kind, Names }

pub data Entry { number: Int, scope: Scope, campaigns: List<Text>, reason: Text, withdrawal: Text? }

// Returns an entry for each correction that gives use to one of the client's campaigns, even if
// it's overruled or withdrawn.
pub fn entries(corrected: Corrections, catalog: Catalog, known: Names, client: Str) -> List<Entry> {
  var listed = List<Entry>()
  for index, correction in corrected.all {
    if correction.campaigns.any(campaign => catalog.clients.get(campaign) == client) {
      listed.push(as_shown(index + 1, correction, catalog, known, client))
    }
  }

  listed
}

// A client's statement lists no other client or campaign, so each of those gets a stand-in.
fn as_shown(
  number: Int,
  correction: Correction,
  catalog: Catalog,
  known: Names,
  client: Str,
) -> Entry {
  campaigns = correction.campaigns.map(campaign => {
    is_shown = campaign == overhead or catalog.clients.get(campaign) == client
    if is_shown { copy campaign } else { copy Kind.campaign.stand_in }
  })

  tag = correction.scope.tag.map(text => known.hide_others(client, text))
  Entry {
    number,
    scope: Scope { ..correction.scope, tag },
    campaigns,
    reason: known.hide_others(client, correction.made.reason),
    withdrawal: correction.withdrawn.map(note => known.hide_others(client, note.reason)),
  }
}
