import random
import ./election { Candidate, Contest }
import ./geography { Geography }
import ./helpers { Spelling, areas, contest, election_of, naming_all, retyped }
import ./plan { Style, generate }

fn run(contests: [Contest], previous: Plan? = none) -> Plan {
  map = Geography { precincts: areas("P1: a; P2: b; P3: c"), districts: areas("x: a; y: b; z: c") }
  generate(
    naming_all(election_of(contests), map),
    map,
    if previous is some(plan) { Numbering.of(plan) } else { Numbering() },
  )
}

fn numbered_ids(plan: Plan) -> Text {
  plan.styles.map(style => "{style.number}={style.ballot[0].id}").join(" ")
}

test "a new ballot comes after the others, which keep their numbers" {
  first = run([contest("y", "y", "A"), contest("z", "z", "A")])
  contests = [contest("x", "x", "A"), contest("y", "y", "A"), contest("z", "z", "A")]
  expect numbered_ids(first) == "1=y 2=z"
  expect numbered_ids(run(contests, first)) == "1=y 2=z 3=x"
  expect numbered_ids(run(contests)) == "1=x 2=y 3=z"
}

test "any change to what's printed takes a new number" {
  was = contest("x", "x", "A B")
  changed = each(contest("x", "x", "B A"), contest("x", "x", "A"), Contest { ..was, title: "New" })
  expect numbered_ids(run([changed], run([was]))) == "2=x"
}

// The texts are an id, a title and then the names.
fn contest_of(texts: [Text]) -> Contest {
  candidates = texts[2..].map(name => Candidate { name })
  Contest { ..contest(texts[0], "x", ""), title: texts[1], candidates }
}

test "however it's typed, a ballot keeps its number just when it reads the same" (
  was: Spelling,
  now: Spelling,
  in_capitals: Bool,
  seed: u64,
) {
  at = each(0..4)
  var before: List<Text> = ["año 1", "Town Clerk", "Bo Muñoz", "Cy Park"], rng = random.new(seed)
  before[at] = was.text
  var after = copy before
  after[at] = if in_capitals { now.text.upper_ascii() } else { now.text }
  typed = after.map(text => retyped(text, edit rng))

  first = run([contest_of(before.map(text => retyped(text, edit rng)))])
  style = run([contest_of(typed)], first).styles[0]
  expect style.number == if after == before { 1 } else { 2 }
  expect [style.ballot[0].id, style.ballot[0].title] + style.ballot[0].candidates == typed
}

test "a retired number isn't used again, even several runs later" {
  first = run([contest("x", "x", "A"), contest("y", "y", "A")])
  second = run([], first)
  expect numbered_ids(run([contest("z", "z", "A")], second)) == "3=z"
}

test "a run with no changes gives the same plan" {
  contests = [contest("x", "x z", "A"), contest("y", "y", "A")]
  expect run(contests, run(contests)) == run(contests)
}

test "a previous plan whose numbers contradict each other is refused" {
  var plan = run([contest("x", "x", "A"), contest("y", "y", "A")])
  match each(0..5) {
    0 => plan.styles[1].number = 1
    1 => plan.styles[1].ballot = plan.styles[0].ballot
    2 => plan.styles[0].number = 0
    3 => plan.next_number = 2
    else => plan = Plan { styles: [], without_ballot: [], next_number: 0 }
  }

  expect Numbering.of(plan) fails Refused { problems: [:damaged_numbering(_)] }
}

test "a previous plan with two ballots that look the same is refused" {
  var plan = run([contest("x", "x", "A"), contest("y", "y", "A")])
  plan.styles[1].ballot = plan.styles[0].ballot
  plan.styles[1].ballot[0].title += " "
  expect Numbering.of(plan) fails Refused { problems: [:damaged_numbering(2)] }
}

test "a next number that leaves no room is refused" {
  full = Plan { styles: [], without_ballot: [], next_number: Int.max_value() }
  expect run([contest("x", "x", "A")], full) fails Refused { problems: [:damaged_numbering(_)] }
}

test "a precinct's part is refused as the previous plan, with styles or without" {
  contests = [contest("x", "x", "A"), contest("y", "y", "A")]
  precinct: Text = each("P1", "P3")
  expect run(contests, run(contests).for_precinct(precinct)) fails Refused {
    problems: [:partial_plan(_)],
  }
}
