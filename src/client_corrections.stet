// Which of a month's corrections a client is told about, and what it's shown of each.
import ./campaigns { Catalog, overhead }
import ./corrections { Correction, Corrections, Ruling, Scope }
import ./names { Kind, Names }
import ./sample { Process }

pub data Entry { number: Int, scope: Scope, campaigns: List<Text>, reason: Text, withdrawal: Text? }

// Returns an entry for each correction that gives use to one of the client's campaigns, even if
// it's overruled or withdrawn.
pub fn entries(corrected: Corrections, catalog: Catalog, known: Names, client: Str) -> List<Entry> {
  // None is left out.
  claim every index, correction in corrected.all {
    if concerns(correction, catalog, client) { result.any(entry => entry.number == index + 1) }
  }

  // No other is listed, and each has its own number. They're in order, and none is repeated.
  claim every entry in result {
    corrected.all.get(entry.number - 1) is some(correction)
      and concerns(correction, catalog, client)
      and entry.scope == Scope { ..correction.scope, tag: entry.scope.tag }
      and (entry.withdrawal is none) == (correction.withdrawn is none)
  }

  claim every i in 1..result.size { result[i - 1].number < result[i].number }

  // None shows that use went to a campaign of somebody else's.
  claim every entry in result {
    every name in entry.campaigns {
      name == overhead or name == "[another campaign]" or catalog.clients.get(name) == client
    }
  }

  var listed = List<Entry>()
  for index, correction in corrected.all {
    if correction.campaigns.any(campaign => catalog.clients.get(campaign) == client) {
      listed.push(as_shown(index + 1, correction, catalog, known, client))
    }
  }

  listed
}

spec fn concerns(correction: Correction, catalog: Catalog, client: Str) -> Bool {
  any campaign in correction.campaigns { catalog.clients.get(campaign) == client }
}

// Where a correction gives a client some of a process's use, the number that it cites is listed.
pub proof fn cited_is_listed(
  corrected: Corrections,
  catalog: Catalog,
  known: Names,
  client: Text,
  process: Process,
) {
  claim if entries(corrected, catalog, known, client) returns listed {
    has_each_cited(listed, corrected.rulings_on(process), catalog, client)
  }
}

spec fn has_each_cited(listed: [Entry], rulings: [Ruling], catalog: Catalog, client: Str) -> Bool {
  every ruling in rulings {
    every stake in ruling.assignment.stakes {
      if catalog.clients.get(stake.campaign) == client {
        any entry in listed { stake.source == "#{entry.number}" }
      }
    }
  }
}

// A client's statement lists no other client or campaign, so each of those gets a stand-in.
fn as_shown(
  number: Int,
  correction: Correction,
  catalog: Catalog,
  known: Names,
  client: Str,
) -> Entry {
  campaigns = correction.campaigns.map(campaign => {
    is_shown = campaign == overhead or catalog.clients.get(campaign) == client
    if is_shown { copy campaign } else { copy Kind.campaign.stand_in }
  })

  tag = correction.scope.tag.map(text => known.hide_others(client, text))
  Entry {
    number,
    scope: Scope { ..correction.scope, tag },
    campaigns,
    reason: known.hide_others(client, correction.made.reason),
    withdrawal: correction.withdrawn.map(note => known.hide_others(client, note.reason)),
  }
}
