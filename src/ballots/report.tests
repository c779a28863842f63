// Checks that the text, the CSV, the JSON and `style_for` all give a voter the same style, on plans
// that have retired numbers and ids that need quotes. Some of them are a primary's.
import ./input
import ./plan { Style, UnknownUnit }

// How a word is spelled in the files, and how the text report shows it.
table Word | text: Str      | shown: Str {
  plain    | "Oak"          | "Oak"
  number   | "007"          | "007"
  comma    | "Elm, North"   | "Elm, North"
  quotes   | "\"Bo\" Diaz"  | "\"Bo\" Diaz"
  accent   | "Peña"         | "Peña"
  formula  | "=1"           | "=1"
  heading  | "x\n\nStyle 1" | "x\u{fffd}\u{fffd}Style 1"
  carriage | "x\ry"         | "x\u{fffd}y"
}

type Few<T> = List<T> where it.size <= 4
type Positive = Int where 1 <= it <= 5000

// Its parties and `has_unaffiliated` only count in a primary.
data SplitSketch {
  precinct: Word,
  number: Positive,
  districts: Few<Word>,
  units: Few<Word>,
  parties: Few<Word>,
  has_unaffiliated: Bool,
}

data ContestSketch { id: Word, title: Word, candidates: Few<Word> }

// `step` is how far the style's number is past the one before, so any more than 1 skips numbers.
data StyleSketch { step: Positive, ballot: Few<ContestSketch>, splits: Few<SplitSketch> }
data Sketch { styles: Few<StyleSketch>, without_ballot: Few<SplitSketch>, is_primary: Bool }

// Where the sketch puts a unit, or in a primary one of its groups.
data Placed { unit: Text, precinct: Text, split: Text, group: Text?, style: Int? }

fn SplitSketch.groups(self, spell: fn(Word) -> Text) -> List<Text> {
  var groups = Set.of(@parties).keys().map(spell)
  if @has_unaffiliated or groups.is_empty() { groups.push("unaffiliated") }
  groups
}

fn each_group(parties: List<Text>?) -> List<Text?> {
  if parties is some(groups) { groups.map(group => some(group)) } else { [none] }
}

fn Sketch.number_of(self, at: Int) -> Int { @styles[..=at].sum(style => style.step) }

// Each unit's id ends with a count, so that no two are the same.
fn Sketch.make_listings(
  self,
  sketches: [SplitSketch],
  style: Int?,
  edit placed: List<Placed>,
) -> List<Listing> {
  var listings = List<Listing>()
  for sketch in sketches {
    precinct = sketch.precinct.text
    parties: List<Text>? = if @is_primary { sketch.groups(word => word.text) } else { none }
    var units = List<Text>()
    for word in sketch.units {
      unit = "{word.text}#{placed.size}"
      units.push(unit)
      for group in each_group(parties) {
        placed.push(Placed { unit, precinct, split: "{precinct}.{sketch.number}", group, style })
      }
    }

    districts = sketch.districts.map(word => "{word.text}")
    listings.push(Listing { precinct, number: sketch.number, districts, units, parties })
  }

  listings
}

fn Sketch.build(self) -> (Plan, List<Placed>) {
  var styles = List<Style>(), placed = List<Placed>()
  for at, style in @styles {
    number = @number_of(at)
    ballot = style.ballot.map(contest => BallotContest {
      id: contest.id.text,
      title: contest.title.text,
      candidates: contest.candidates.map(word => "{word.text}"),
    })

    styles.push(Style { number, ballot, splits: @make_listings(style.splits, number, edit placed) })
  }

  without_ballot = @make_listings(@without_ballot, none, edit placed)
  next_number = @styles.sum(style => style.step) + 1
  (Plan { styles, without_ballot, next_number }, placed)
}

test "the CSV has one row for each unit, with its style's own number" (drawn: Sketch) {
  (plan, placed) = Sketch { ..drawn, is_primary: false }.build()
  rows = csv.rows(as_csv(plan), ',')
  expect rows[0] == ["unit", "precinct", "split", "style"]
  expect placed.is_empty() or as_csv(plan, is_primary: true) == as_csv(plan)
  expect rows[1..].map(row => {
    [unit, precinct, split, style] = row else panic("a row has four cells")
    expect style == "" or style.to_int() is not none
    Placed { unit, precinct, split, group: none, style: style.to_int() }
  }) == placed
}

test "a primary's CSV has one row for each unit and group, in order" (drawn: Sketch) {
  (plan, placed) = Sketch { ..drawn, is_primary: true }.build()
  rows = csv.rows(as_csv(plan, is_primary: true), ',')
  expect rows[0] == ["unit", "precinct", "split", "party", "style"]
  expect rows[1..].map(row => {
    [unit, precinct, split, group, style] = row else panic("a row has five cells")
    expect style == "" or style.to_int() is not none
    Placed { unit, precinct, split, group, style: style.to_int() }
  }) == placed

  // A plan that lists anyone doesn't need to be told.
  expect placed.is_empty() or csv.rows(as_csv(plan), ',') == rows
}

test "style_for finds each unit's style, and no other unit's" (sketch: Sketch) {
  (plan, placed) = sketch.build()
  for place in placed {
    expect plan.style_for(place.unit, place.group)?.number == place.style
  }

  expect plan.style_for("Oak") fails UnknownUnit { unit: "Oak" }
}

fn placed_by_json(splits: json.Node, style: Int?) -> List<Placed> {
  var placed = List<Placed>()
  for split in splits.items() {
    precinct = split.at("precinct").text()
    id = "{precinct}.{split.at("number").int()}"
    parties: List<Text>? = if split.get("parties") is some(groups) {
      groups.items().map(group => "{group.text()}")
    } else {
      none
    }

    for unit in split.at("units").items() {
      for group in each_group(parties) {
        placed.push(Placed { unit: unit.text(), precinct, split: id, group, style })
      }
    }
  }

  placed
}

// This reads it field by field, as another program would, and not by the types that wrote it.
test "the JSON gives each unit its style, and each style its ballot" (sketch: Sketch) {
  (plan, placed) = sketch.build()
  written = json.parse(as_json(plan))
  var found = List<Placed>(), ballots = List<List<BallotContest>>()
  for style in written.at("styles").items() {
    found += placed_by_json(style.at("splits"), style.at("number").int())
    ballots.push(style.at("ballot").items().map(contest => BallotContest {
      id: contest.at("id").text(),
      title: contest.at("title").text(),
      candidates: contest.at("candidates").items().map(name => "{name.text()}"),
    }))
  }

  expect found + placed_by_json(written.at("without_ballot"), none) == placed
  expect ballots == plan.styles.map(style => style.ballot)
  expect written.at("next_number").int() == plan.next_number
  expect input.read_plan(as_json(plan)) == plan
}

fn counted(count: Int, noun: Str) -> Text { "{count} {noun}{if count == 1 { "" } else { "s" }}" }

fn SplitSketch.line(self, is_primary: Bool) -> Text {
  districts = @districts.map(word => word.shown).join(", ")
  place = if districts == "" { "no district" } else { districts }
  groups = if is_primary { " for {@groups(word => word.shown).join(", ")}" } else { "" }
  "  Split {@precinct.shown}.{@number} ({counted(@units.size, "unit")} in {place}){groups}"
}

fn ContestSketch.line(self) -> Text {
  names = @candidates.map(word => word.shown).join(" / ")
  "  {@title.shown} [{@id.shown}]{if names == "" { "" } else { ": " }}{names}"
}

test "the text lists each split and contest under its style's own number" (sketch: Sketch) {
  // In a primary, a listing that's only for parties stands for a split that's listed elsewhere too.
  split_count = (sketch.styles.flat_map(style => style.splits) + sketch.without_ballot).count(
    split => not sketch.is_primary or split.has_unaffiliated or split.parties.is_empty()
  )
  var lines: List<Text> = [
    "{counted(sketch.styles.size, "style")} for {counted(split_count, "split")}",
  ]

  for at, style in sketch.styles {
    lines.extend(["", "Style {sketch.number_of(at)}"])
    lines += style.splits.map(split => split.line(sketch.is_primary))
      + style.ballot.map(contest => contest.line())
  }

  if not sketch.without_ballot.is_empty() { lines.extend(["", "No ballot"]) }
  lines += sketch.without_ballot.map(split => split.line(sketch.is_primary))
  expect as_text(sketch.build().0) == "{lines.join("\n")}\n"
}

fn text_for(candidates: [Text]) -> Text {
  ballot: List<BallotContest> = [BallotContest { id: "p", title: "President", candidates }]
  as_text(Plan {
    styles: [Style { number: 1, ballot, splits: [] }],
    without_ballot: [],
    next_number: 2,
  })
}

test "running mates don't pass for rivals" {
  expect text_for(["Lee / Diaz", "Park / Rao", "Stone"]) == """
    1 style for 0 splits

    Style 1
      President [p]:
        Lee / Diaz
        Park / Rao
        Stone

    """
}

// Joins each word to the name before it, by the mark, or else starts a new name.
fn grouped(words: [(Word, Bool)], mark: Str) -> List<Text> {
  var names = List<Text>()
  for at, (word, is_joined) in words {
    if at > 0 and is_joined {
      names[names.size - 1].add("{mark}{word.text}")
    } else {
      names.push(word.text)
    }
  }

  names
}

test "the text shows where each candidate ends, whatever joins the words of a name" (
  words: Few<(Word, Bool, Bool)>,
) {
  mark = each(" / ", "/", " ", ", ", "; ", " | ", " & ", "\n    ")
  names = grouped(words.map(word => (word.0, word.1)), mark)
  others = grouped(words.map(word => (word.0, word.2)), mark)
  expect (text_for(names) == text_for(others)) == (names == others)
}
