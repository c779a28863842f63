// Short ways for tests to write their inputs.
import random
import ./election { Candidate, Contest, Election, Jurisdiction }
import ./geography { Areas, Geography }
import ./rotation { Count, PlaceKind, Rotation }

// Reads text such as "P1: a b; P2: c".
pub fn areas(text: Str) -> Areas {
  var found = Areas()
  for entry in text.split(';') {
    (id, some(units)) = entry.cut(':') else continue
    found[id.trim()] = Set.of(words(units))
  }

  found
}

pub fn words(text: Str) -> List<Text> { text.words().map(word => "{word}") }

pub fn contest(id: Str, districts: Str, names: Str) -> Contest {
  Contest {
    id,
    title: id.upper_ascii(),
    jurisdiction: "county",
    districts: Set.of(words(districts)),
    candidates: words(names).map(name => Candidate { name }),
  }
}

// An election whose one jurisdiction, which `contest` names, has these rules.
pub fn election_of(contests: [Contest], rules: Jurisdiction = Jurisdiction {}) -> Election {
  Election { jurisdictions: Map.of_pairs([("county", rules)]), contests }
}

// Rules that rotate names through places such as "P1 P2".
pub fn rotating(by: PlaceKind, order: Str, count: Count = :voting) -> Jurisdiction {
  Jurisdiction { rotation: Rotation { by, order: words(order), count } }
}

pub fn partisan(contest: Contest, parties: Str) -> Contest {
  Contest { ..contest, parties: Set.of(words(parties)) }
}

pub fn primary_of(parties: [Text], contests: [Contest]) -> Election {
  Election { ..election_of(contests), parties: Set.of(parties) }
}

// Lists all of the map's districts, so that a test needn't give each a contest.
pub fn naming_all(election: Election, map: Geography) -> Election {
  Election { ..election, other_districts: Set.of(map.districts.keys()) }
}

// Real spellings that a reader can tell apart, though some only just.
pub table Spelling | text: Str {
  ann              | "Ann Lee"
  anne             | "Anne Lee"
  joined           | "AnnLee"
  hyphen           | "Ann-Lee"
  accent           | "Peña"
  no_accent        | "Pena"
  other_script     | "李 安"
}

// Types the text again, with differences that a reader wouldn't see.
pub fn retyped(text: Str, edit rng: random.Rng) -> Text {
  spaces: List<Text> = [" ", " ", "  ", "\t", "\u{a0}", "\u{3000}"]
  hidden: List<Text> = ["\u{200b}", "\u{feff}", "\u{ad}", "\u{200e}", "\u{2060}", "\u{1a}"]
  var typed = ""
  for at, c in " {text} ".char_list() {
    if rng.below(8) == 0 { typed.add(hidden[rng.below(hidden.size)]) }
    if c == ' ' {
      is_edge = at == 0 or at > text.char_count()
      if not is_edge or rng.below(2) == 0 { typed.add(spaces[rng.below(spaces.size)]) }
    } else if c == 'ñ' and rng.below(2) == 0 {
      typed.add("n\u{303}")
    } else {
      typed.push_char(c)
    }
  }

  typed
}
