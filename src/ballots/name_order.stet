// A jurisdiction's rule for the order that names start in, before any rotation.
pub module

import unicode
import ./election { Candidate, Contest }
import ./problems { Problem, Refused }

// `alphabet` has its letters in order, as drawn by lot or as another language has them.
pub type NameOrder = as_listed | alphabetical | alphabet(Text)

// For each part of a sort name between commas, the positions of its letters in the alphabet.
type SortKey = List<List<Int>>

// Fails if the order would depend on a guess, since the top of a ballot is worth votes.
pub fn NameOrder.arrange(self, contest: Contest) -> List<Text> fails Refused {
  claim if succeeds { is_permutation(result, contest.names()) }
  claim if self is :as_listed { succeeds and result == contest.names() }

  alphabet = @letters() else return contest.names()
  keys = Map.of(
    contest.candidates,
    candidate => (candidate.name, sort_key(contest, candidate, alphabet)),
  )
  names = contest.names().sorted_by(name => keys[name])
  for at in 1..names.size {
    if keys[names[at - 1]] == keys[names[at]] {
      fail Refused { problems: [:tied_names(contest.id, names[at - 1], names[at])] }
    }
  }

  names
}

// Returns the alphabet to sort by, or none if the names aren't sorted.
internal fn NameOrder.letters(self) -> List<Char>? {
  match self {
    :as_listed => none
    :alphabetical => letters_of("ABCDEFGHIJKLMNOPQRSTUVWXYZ")
    :alphabet(letters) => letters_of(letters)
  }
}

fn sort_key(contest: Contest, candidate: Candidate, alphabet: [Char]) -> SortKey fails Refused {
  sort_name = candidate.sort_name else ""
  if letters_of(sort_name).is_empty() {
    fail Refused { problems: [:no_sort_name(contest.id, candidate.name)] }
  }

  sort_name.split(',').map(part => letters_of(part).map(letter => {
    alphabet.find(letter)
      else fail Refused { problems: [:not_in_alphabet(contest.id, candidate.name, letter)] }
  }))
}

// Drops case, spaces and the punctuation of names, so that O'Neil sorts as ONEIL does.
fn letters_of(text: Str) -> List<Char> {
  unicode.name_key(text)
    .char_list()
    .filter(c => not c.is_space() and c is not (',' | '.' | '-' | '\'' | '’'))
}
