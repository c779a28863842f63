// A jurisdiction's rule for the order that names start in, before any rotation.
pub module

part name_order_lemmas

import unicode
import ./election { Candidate, Contest }
import ./problems { Problem, Refused }

// `alphabet` has its letters in order, as drawn by lot or as another language has them.
pub type NameOrder = as_listed | alphabetical | alphabet(Text)

// For each part of a sort name between commas, the positions of its letters in the alphabet.
type SortKey = List<List<Int>>

// Where a letter comes in the alphabet, or none if it isn't there. Letters are in lower case.
pub spec fn NameOrder.place_of(self, letter: Char) -> Int? {
  if self is :alphabetical {
    return if letter is 'a'..='z' { Int(letter) - Int('a') } else { none }
  }

  (try @letters()).find(letter)
}

pub spec fn NameOrder.can_sort(self, candidate: Candidate) -> Bool {
  sort_parts(candidate) is some(parts)
    and fits_name(parts[0], candidate.name)
    and every part in parts {
      every letter in part { @place_of(letter) is not none }
    }
}

// Keys compare as lists do: the first difference decides, and a list is before any that extends it.
pub spec fn NameOrder.key_of(self, candidate: Candidate) -> List<List<Int>> {
  parts = sort_parts(candidate) else return []
  parts.map(part => part.map(letter => @place_of(letter) else -1))
}

pub spec fn NameOrder.can_arrange(self, contest: Contest) -> Bool {
  self is :as_listed
    or ((every candidate in contest.candidates { @can_sort(candidate) })
      and contest.candidates.all_distinct(candidate => candidate.name)
      and contest.candidates.all_distinct(candidate => @key_of(candidate)))
}

// The contest's names start in this order. If they're sorted, each is strictly before all below it.
pub spec fn NameOrder.starts(self, contest: Contest, names: [Text]) -> Bool {
  opaque
  if self is :as_listed { return names == contest.names() }
  @can_arrange(contest)
    and is_permutation(names, contest.names())
    and every lower_at in 0..names.size {
      every upper_at in 0..lower_at {
        every upper in contest.candidates {
          every lower in contest.candidates {
            if upper.name == names[upper_at] and lower.name == names[lower_at] {
              @key_of(upper) < @key_of(lower)
            }
          }
        }
      }
    }
}

// Fails if the order would depend on a guess, since the top of a ballot is worth votes.
pub fn NameOrder.arrange(self, contest: Contest) -> List<Text> fails Refused {
  claim succeeds == @can_arrange(contest)
  claim if succeeds { @starts(contest, result) }
  claim if succeeds { is_permutation(result, contest.names()) }
  claim if self is :as_listed { succeeds and result == contest.names() }

  alphabet = @letters() else return contest.names()
  keys = @keys_by_name(contest, alphabet)
  names = contest.names()
  prove names.all_distinct(name => keys[name]) == @can_arrange(contest) by {
    cases contest.candidates.all_distinct(candidate => candidate.name)
  }

  sort_without_ties(names, keys, contest.id)
}

fn NameOrder.keys_by_name(self, contest: Contest, alphabet: [Char]) -> Map<Text, SortKey>
    fails Refused {
  proved require every letter: Char { alphabet.find(letter) == @place_of(letter) }
  claim succeeds == every candidate in contest.candidates { @can_sort(candidate) }
  claim if succeeds {
    every candidate in contest.candidates { result.has(candidate.name) }
  }

  claim if succeeds and contest.candidates.all_distinct(candidate => candidate.name) {
    every candidate in contest.candidates { result.get(candidate.name) == @key_of(candidate) }
  }

  var keys = Map<Text, SortKey>()
  for done, candidate in contest.candidates {
    invariant if contest.candidates.all_distinct(other => other.name) {
      every earlier in contest.candidates[..done] { keys.get(earlier.name) == @key_of(earlier) }
    }

    keys[candidate.name] = @sort_key(contest, candidate, alphabet)
  }

  keys
}

fn sort_without_ties(names: [Text], keys: Map<Text, SortKey>, contest: Text) -> List<Text>
    fails Refused {
  proved require every name in names { keys.has(name) }
  claim succeeds == names.all_distinct(name => keys[name])
  claim if succeeds {
    is_permutation(result, names) and every lower in 0..result.size {
      every upper in 0..lower { keys[result[upper]] < keys[result[lower]] }
    }
  }

  sorted = names.sorted_by(name => keys[name])
  prove every name in sorted { keys.has(name) }
  prove every lower in 0..sorted.size {
    every upper in 0..lower { not keys[sorted[lower]] < keys[sorted[upper]] }
  }

  for at in 1..sorted.size {
    invariant every lower in 0..min(at, sorted.size) {
      every upper in 0..lower { keys[sorted[upper]] < keys[sorted[lower]] }
    }

    if keys[sorted[at - 1]] == keys[sorted[at]] {
      fail Refused { problems: [:tied_names(contest, sorted[at - 1], sorted[at])] }
    }
  }

  sorted
}

// Returns the alphabet to sort by, or none if the names aren't sorted.
internal fn NameOrder.letters(self) -> List<Char>? {
  claim (result is none) == (self is :as_listed)
  claim if self is :alphabetical and result is some(letters) {
    letters.size == 26 and every at, letter in letters { Int(letter) == Int('a') + at }
  }

  match self {
    :as_listed => none
    :alphabetical => List.filled_by(26, at => Char(u8(Int('a') + at)))
    :alphabet(letters) => letters_of(letters)
  }
}

fn NameOrder.sort_key(self, contest: Contest, candidate: Candidate, alphabet: [Char]) -> SortKey
    fails Refused {
  proved require every letter: Char { alphabet.find(letter) == @place_of(letter) }
  claim succeeds == @can_sort(candidate)
  claim if succeeds { result == @key_of(candidate) }

  parts = sort_parts(candidate)
    else fail Refused { problems: [:no_sort_name(contest.id, candidate.name)] }
  key = parts.map(part => part.map(letter => {
    alphabet.find(letter)
      else fail Refused { problems: [:not_in_alphabet(contest.id, candidate.name, letter)] }
  }))

  if not fits_name(parts[0], candidate.name) {
    sort_name = candidate.sort_name else panic("only a sort name has parts")
    fail Refused { problems: [:wrong_sort_name(contest.id, candidate.name, sort_name)] }
  }

  key
}

// A sort name's first part has to be in the name, or it may be left over from someone else's. A
// name that isn't ASCII has to be respelled, as Nunez for Núñez, so anything fits that.
fn fits_name(first_part: [Char], name: Str) -> Bool {
  letters = Text.from_chars(letters_of(name))
  not letters.bytes.is_ascii() or letters.contains(Text.from_chars(first_part))
}

// Returns the letters of each part of a sort name between commas, or none if one is left out.
// Commas at the end are dropped, since "Cher," can only mean Cher.
fn sort_parts(candidate: Candidate) -> List<List<Char>>? {
  // An empty part would come before every letter, and so win a place that no name earned.
  claim if result is some(parts) {
    not parts.is_empty() and every part in parts { not part.is_empty() }
  }

  sort_name = try candidate.sort_name
  var parts = sort_name.split(',').map(part => letters_of(part))
  last = try parts.find_last_where(part => not part.is_empty())
  parts.truncate(last + 1)
  if parts.any(part => part.is_empty()) { return none }
  parts
}

// Drops case, spaces and the punctuation of names, so that O'Neil sorts as ONEIL does.
fn letters_of(text: Str) -> List<Char> {
  unicode.name_key(text)
    .char_list()
    .filter(c => not c.is_space() and c is not (',' | '.' | '-' | '\'' | '’'))
}
