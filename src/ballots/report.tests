// Checks that the text, the CSV, the JSON and `style_for` all give a voter the same style, on plans
// that have retired numbers and ids that need quotes.
import ./input
import ./plan { Style, UnknownUnit }

// How a word is spelled in the files, and how the text report shows it.
table Word | text: Str      | shown: Str {
  plain    | "Oak"          | "Oak"
  number   | "007"          | "007"
  comma    | "Elm, North"   | "Elm, North"
  quotes   | "\"Bo\" Diaz"  | "\"Bo\" Diaz"
  accent   | "Peña"         | "Peña"
  formula  | "=1"           | "=1"
  heading  | "x\n\nStyle 1" | "x\u{fffd}\u{fffd}Style 1"
  carriage | "x\ry"         | "x\u{fffd}y"
}

type Few<T> = List<T> where it.size <= 4
type Positive = Int where 1 <= it <= 5000

data SplitSketch { precinct: Word, number: Positive, districts: Few<Word>, units: Few<Word> }
data ContestSketch { id: Word, title: Word, candidates: Few<Word> }

// `step` is how far the style's number is past the one before, so any more than 1 skips numbers.
data StyleSketch { step: Positive, ballot: Few<ContestSketch>, splits: Few<SplitSketch> }
data Sketch { styles: Few<StyleSketch>, without_ballot: Few<SplitSketch> }

// Where the sketch puts a unit.
data Placed { unit: Text, precinct: Text, split: Text, style: Int? }

fn Sketch.number_of(self, at: Int) -> Int { @styles[..=at].sum(style => style.step) }

// Each unit's id ends with a count, so that no two are the same.
fn make_splits(sketches: [SplitSketch], style: Int?, edit placed: List<Placed>) -> List<Split> {
  var splits = List<Split>()
  for sketch in sketches {
    precinct = sketch.precinct.text
    var units = List<Text>()
    for word in sketch.units {
      unit = "{word.text}#{placed.size}"
      units.push(unit)
      placed.push(Placed { unit, precinct, split: "{precinct}.{sketch.number}", style })
    }

    districts = sketch.districts.map(word => "{word.text}")
    splits.push(Split { precinct, number: sketch.number, districts, units })
  }

  splits
}

fn Sketch.build(self) -> (Plan, List<Placed>) {
  var styles = List<Style>(), placed = List<Placed>()
  for at, style in @styles {
    number = @number_of(at)
    ballot = style.ballot.map(contest => BallotContest {
      id: contest.id.text,
      title: contest.title.text,
      candidates: contest.candidates.map(word => "{word.text}"),
    })

    styles.push(Style { number, ballot, splits: make_splits(style.splits, number, edit placed) })
  }

  without_ballot = make_splits(@without_ballot, none, edit placed)
  next_number = @styles.sum(style => style.step) + 1
  (Plan { styles, without_ballot, next_number }, placed)
}

test "the CSV has one row for each unit, with its style's own number" (sketch: Sketch) {
  (plan, placed) = sketch.build()
  rows = csv.rows(as_csv(plan), ',')
  expect rows[0] == ["unit", "precinct", "split", "style"]
  expect rows[1..].map(row => {
    [unit, precinct, split, style] = row else panic("a row has four cells")
    expect style == "" or style.to_int() is not none
    Placed { unit, precinct, split, style: style.to_int() }
  }) == placed
}

test "style_for finds each unit's style, and no other unit's" (sketch: Sketch) {
  (plan, placed) = sketch.build()
  for place in placed { expect plan.style_for(place.unit)?.number == place.style }
  expect plan.style_for("Oak") fails UnknownUnit { unit: "Oak" }
}

fn placed_by_json(splits: json.Node, style: Int?) -> List<Placed> {
  var placed = List<Placed>()
  for split in splits.items() {
    precinct = split.at("precinct").text()
    id = "{precinct}.{split.at("number").int()}"
    for unit in split.at("units").items() {
      placed.push(Placed { unit: unit.text(), precinct, split: id, style })
    }
  }

  placed
}

// This reads it field by field, as another program would, and not by the types that wrote it.
test "the JSON gives each unit its style, and each style its ballot" (sketch: Sketch) {
  (plan, placed) = sketch.build()
  written = json.parse(as_json(plan))
  var found = List<Placed>(), ballots = List<List<BallotContest>>()
  for style in written.at("styles").items() {
    found += placed_by_json(style.at("splits"), style.at("number").int())
    ballots.push(style.at("ballot").items().map(contest => BallotContest {
      id: contest.at("id").text(),
      title: contest.at("title").text(),
      candidates: contest.at("candidates").items().map(name => "{name.text()}"),
    }))
  }

  expect found + placed_by_json(written.at("without_ballot"), none) == placed
  expect ballots == plan.styles.map(style => style.ballot)
  expect written.at("next_number").int() == plan.next_number
  expect input.read_plan(as_json(plan)) == plan
}

fn counted(count: Int, noun: Str) -> Text { "{count} {noun}{if count == 1 { "" } else { "s" }}" }

fn SplitSketch.line(self) -> Text {
  districts = @districts.map(word => word.shown).join(", ")
  place = if districts == "" { "no district" } else { districts }
  "  Split {@precinct.shown}.{@number} ({counted(@units.size, "unit")} in {place})"
}

fn ContestSketch.line(self) -> Text {
  names = @candidates.map(word => word.shown).join(" / ")
  "  {@title.shown} [{@id.shown}]{if names == "" { "" } else { ": " }}{names}"
}

test "the text lists each split and contest under its style's own number" (sketch: Sketch) {
  split_count = sketch.styles.sum(style => style.splits.size) + sketch.without_ballot.size
  var lines: List<Text> = [
    "{counted(sketch.styles.size, "style")} for {counted(split_count, "split")}",
  ]

  for at, style in sketch.styles {
    lines.extend(["", "Style {sketch.number_of(at)}"])
    lines += style.splits.map(split => split.line()) + style.ballot.map(contest => contest.line())
  }

  if not sketch.without_ballot.is_empty() { lines.extend(["", "No ballot"]) }
  lines += sketch.without_ballot.map(split => split.line())
  expect as_text(sketch.build().0) == "{lines.join("\n")}\n"
}

fn text_for(candidates: [Text]) -> Text {
  ballot: List<BallotContest> = [BallotContest { id: "p", title: "President", candidates }]
  as_text(Plan {
    styles: [Style { number: 1, ballot, splits: [] }],
    without_ballot: [],
    next_number: 2,
  })
}

test "running mates don't pass for rivals" {
  expect text_for(["Lee / Diaz", "Park / Rao", "Stone"]) == """
    1 style for 0 splits

    Style 1
      President [p]:
        Lee / Diaz
        Park / Rao
        Stone

    """
}

// Joins each word to the name before it, by the mark, or else starts a new name.
fn grouped(words: [(Word, Bool)], mark: Str) -> List<Text> {
  var names = List<Text>()
  for at, (word, is_joined) in words {
    if at > 0 and is_joined {
      names[names.size - 1].add("{mark}{word.text}")
    } else {
      names.push(word.text)
    }
  }

  names
}

test "the text shows where each candidate ends, whatever joins the words of a name" (
  words: Few<(Word, Bool, Bool)>,
) {
  mark = each(" / ", "/", " ", ", ", "; ", " | ", " & ", "\n    ")
  names = grouped(words.map(word => (word.0, word.1)), mark)
  others = grouped(words.map(word => (word.0, word.2)), mark)
  expect (text_for(names) == text_for(others)) == (names == others)
}
