// Short ways for tests to write their inputs.
import ./election { Candidate, Contest, Election, Jurisdiction }
import ./geography { Areas }

// Reads text such as "P1: a b; P2: c".
pub fn areas(text: Str) -> Areas {
  var found = Areas()
  for entry in text.split(';') {
    (id, some(units)) = entry.cut(':') else continue
    found[id.trim()] = Set.of(words(units))
  }

  found
}

pub fn words(text: Str) -> List<Text> { text.words().map(word => "{word}") }

pub fn contest(id: Str, districts: Str, names: Str) -> Contest {
  Contest {
    id,
    title: id.upper_ascii(),
    jurisdiction: "county",
    districts: Set.of(words(districts)),
    candidates: words(names).map(name => Candidate { name }),
  }
}

// An election whose one jurisdiction, which `contest` names, has these rules.
pub fn election_of(contests: [Contest], rules: Jurisdiction = Jurisdiction {}) -> Election {
  Election { jurisdictions: Map.of_pairs([("county", rules)]), contests }
}
