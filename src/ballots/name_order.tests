import random
import ./helpers { contest }

// Each candidate's name is also their sort name.
fn arranged(order: NameOrder, names: Str) -> Text {
  arranged_by(order, names.split_text(" / ").map(name => (name, name)))
}

// Takes each name with its sort name. Returns the names in order, or the problem.
fn arranged_by(order: NameOrder, people: [(Str, Str)]) -> Text {
  candidates = people.map(((name, sort_name)) => Candidate { name, sort_name })
  sorted = order.arrange(Contest { ..contest("x", "city", ""), candidates }) catch refused {
    return refused.problems[0].text()
  }

  sorted.join(" / ")
}

test "listed names stay as they are, and need no sort names" {
  expect NameOrder.as_listed.arrange(contest("x", "city", "B A")) == ["B", "A"]
}

test "alphabetical order goes by surname and then by given name" {
  expect arranged(:alphabetical, "Leeds, Al / Lee, Zoe / Lee, Ann / Diaz, Bo")
    == "Diaz, Bo / Lee, Ann / Lee, Zoe / Leeds, Al"
}

test "case, spaces and punctuation don't count" {
  expect arranged(:alphabetical, "O'Neil / Olsen / de Leon / Dean / O’Day / Dunn")
    == "Dean / de Leon / Dunn / O’Day / Olsen / O'Neil"
}

test "a drawn alphabet applies to every letter" {
  drawn = each("RWQOJMVAHBSGZXNTCIEKUPDYFL", "r w q o j m v a h b s g z x n t c i e k u p d y f l")
  expect arranged(:alphabet(drawn), "Adams / Rao / Ross / Lee") == "Ross / Rao / Adams / Lee"
}

test "a letter outside the alphabet is refused, and an alphabet may add it" {
  expect arranged(:alphabetical, "Peña / Penn")
    == "contest x can't sort Peña, since its jurisdiction's alphabet has no ñ"
  expect arranged(:alphabet("ABCDEFGHIJKLMNÑOPQRSTUVWXYZ"), "Pen\u{303}a / Penn")
    == "Penn / Pen\u{303}a"
}

test "nothing else in ASCII is dropped from a name" {
  mark = Char(u8(each(33..127)))
  is_known = mark is 'a'..='z' | 'A'..='Z' | ',' | '.' | '-' | '\''
  expect arranged(:alphabetical, "Lee{mark}")
    == if is_known {
      "Lee{mark}"
    } else {
      "contest x can't sort Lee{mark}, since its jurisdiction's alphabet has no {mark}"
    }
}

test "a sort name that leaves out a part doesn't go to the top, and a last comma doesn't count" {
  expect arranged(:alphabetical, "Abe / , Zed")
    == "contest x can't sort , Zed, whose sort_name is missing or has an empty part"
  expect arranged(:alphabetical, "Lee, Al / Lee, / Abe") == "Abe / Lee, / Lee, Al"
  expect arranged(:alphabetical, "Lee, / Lee")
    == "contest x can't sort Lee, and Lee, since their sort names tie"
}

test "a tie is refused" {
  expect arranged(:alphabetical, "ONeil / Lee / O'Neil")
    == "contest x can't sort ONeil and O'Neil, since their sort names tie"
}

test "sorting needs a sort name" {
  candidates = [Candidate { name: "Ann Lee", sort_name: each(none, "", " , ") }]
  expect NameOrder.alphabetical.arrange(Contest {
    ..contest("x", "city", ""),
    candidates,
  }) fails Refused { problems: [:no_sort_name("x", "Ann Lee")] }
}

test "a sort name whose comma was forgotten is refused" {
  drawn = NameOrder.alphabet("RWQOJMVAHBSGZXNTCIEKUPDYFL")
  expect arranged_by(drawn, [("Al Leeds", "Leeds, Al"), ("Zoe Lee", "Lee, Zoe")])
    == "Zoe Lee / Al Leeds"
  expect arranged_by(drawn, [("Al Leeds", "Leeds, Al"), ("Zoe Lee", "Lee Zoe")])
    == `contest x can't sort Zoe Lee, since its sort_name "Lee Zoe" doesn't match the name`
}

test "a sort name may differ in case, punctuation and later parts, and respell an accented name" {
  expect arranged_by(:alphabetical, [
    ("Eve O’Neil", "ONEIL, Eve"),
    ("José Núñez", "Nunez, Jose"),
    ("Bob King, Jr.", "King Jr, Robert"),
    ("Ana de la Cruz", "De La Cruz, Ana"),
  ]) == "Ana de la Cruz / Bob King, Jr. / José Núñez / Eve O’Neil"
}

test "a wrong sort name with an empty part, or a letter outside the alphabet, is refused for that" {
  expect arranged_by(:alphabetical, [("Zoe Young", "Diaz,, Bo")])
    == "contest x can't sort Zoe Young, whose sort_name is missing or has an empty part"
  expect arranged_by(:alphabetical, [("Zoe Young", each("Peña, Bo", "Diaz, Iñigo"))])
    == "contest x can't sort Zoe Young, since its jurisdiction's alphabet has no ñ"
}

const a_to_z: Str = "ABCDEFGHIJKLMNOPQRSTUVWXYZ"

test "every letter has its place from A to Z, in either case and anywhere in a name" {
  start = each("", "Mc", "Lee, ")
  case = each(a_to_z, a_to_z.lower_ascii())
  names = case.char_list().map(letter => "{start}{letter}")
  expect arranged(:alphabetical, names.reversed().join(" / ")) == names.join(" / ")
}

// A surname and any given names, each as its letters' places in the alphabet. They're short, and
// from a few neighboring letters, so that names often begin alike or tie.
type Letter = Int where 0 <= it <= 2
type PartSketch = List<Letter> where 1 <= it.size <= 3
type NameSketch = List<PartSketch> where 1 <= it.size <= 3
type FirstLetter = Int where 0 <= it <= 23

// Writes a name as people do, with either case, and marks that don't count.
fn write_name(sketch: NameSketch, letters: [Char], edit rng: random.Rng) -> Text {
  marks: List<Text> = ["", "", "", " ", ".", "-", "'", "’", "\u{a0}"]
  var written = ""
  for at, places in sketch {
    if at > 0 { written.add(",") }
    for place in places {
      written.add(marks[rng.below(marks.size)])
      written.push_char(
        if rng.below(2) == 0 { letters[place] } else { letters[place].lower_ascii() }
      )
    }
  }

  written
}

// The comma comes before every letter, so Lee, Zoe is before Leeds, Al.
fn model_key(sketch: NameSketch) -> Text {
  sketch.map(places => places.map(place => "{place}").join("")).join(",")
}

test "names are sorted as they're spelled, in any alphabet, or refused just when two tie" (
  sketches: List<NameSketch>,
  first: FirstLetter,
  is_drawn: Bool,
  seed: u64,
) {
  var letters = a_to_z.char_list(), rng = random.new(seed)
  if is_drawn { rng.shuffle(edit letters) }
  order: NameOrder = if is_drawn {
    :alphabet(letters.map(letter => "{letter}").join(""))
  } else {
    :alphabetical
  }

  // The printed names begin with a number, which says nothing of the order.
  var candidates = List<Candidate>(), by_key = List<(Text, Text)>()
  for at, sketch in sketches {
    sort_name = write_name(sketch, letters[first..], edit rng)
    name = "#{at} {sort_name}"
    candidates.push(Candidate { name, sort_name })
    by_key.push((model_key(sketch), name))
  }

  race = Contest { ..contest("x", "city", ""), candidates }
  if Set.of(sketches).size == sketches.size {
    expect order.arrange(race) == by_key.sorted().map(((_, name)) => name)
  } else {
    expect order.arrange(race) fails Refused { problems: [:tied_names("x", _, _)] }
  }
}

test "a stray comma either changes nothing, or is refused" (
  sketch: NameSketch,
  rival: NameSketch,
  position: u8,
  seed: u64,
) {
  var rng = random.new(seed)
  letters = a_to_z.char_list()
  written = write_name(sketch, letters, edit rng)
  name = "one {written}"
  rival_written = write_name(rival, letters, edit rng)
  other = Candidate { name: "other {rival_written}", sort_name: rival_written }
  var parts = written.split(',').map(part => "{part}")
  at = Int(position) % (parts.size + 1)
  parts.insert(at, each("", " ", " ."))
  candidates = [Candidate { name, sort_name: parts.join(",") }, other]
  race = Contest { ..contest("x", "city", ""), candidates }
  if at < sketch.size {
    expect NameOrder.alphabetical.arrange(race) fails Refused {
      problems: [:no_sort_name("x", refused)],
    } and refused == name
  } else if sketch == rival {
    expect NameOrder.alphabetical.arrange(race) fails Refused { problems: [:tied_names("x", _, _)] }
  } else {
    expect (NameOrder.alphabetical.arrange(race)[0] == name)
      == (model_key(sketch) < model_key(rival))
  }
}

test "a sort name is refused just when its first part isn't in a name that's all ASCII" (
  printed: NameSketch,
  sorted_as: NameSketch,
  seed: u64,
) {
  var letters = a_to_z.char_list(), rng = random.new(seed)
  rng.shuffle(edit letters)
  order = each(NameOrder.as_listed, :alphabetical, :alphabet(Text.from_chars(letters)))
  (ending, is_ascii) =
    each(("", true), (" (3)", true), ("ñ", false), (" 李", false), ("\u{200b}", false))
  name = write_name(printed, letters, edit rng) + ending
  sort_name = write_name(sorted_as, letters, edit rng)
  is_in_name = model_key(printed).replace(",", "").contains(model_key([sorted_as[0]]))
  expect arranged_by(order, [(name, sort_name)])
    == if is_in_name or not is_ascii or order is :as_listed {
      name
    } else {
      "contest x can't sort {name}, since its sort_name \"{sort_name}\" doesn't match the name"
    }
}
