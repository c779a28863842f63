// Keeps style numbers stable from one run to the next, so that printed ballots stay valid.
pub module

import ./ballot { Ballot }
import ./look { Look, LookCache, look_of }
import ./plan { Plan }
import ./problems { Refused }

// The numbers of a run's ballots, by their looks. Those below `next` that no ballot has are
// retired.
pub type Numbering { pub readonly numbers: Map<Look, Int>, pub readonly next: Int }
  claim @next >= 1
  claim is_one_to_one(@numbers, @next)

spec fn is_one_to_one(numbers: Map<Look, Int>, next: Int) -> Bool {
  every look, number in numbers {
    1 <= number < next
      and every other, its_number in numbers { other == look or its_number != number }
  }
}

// The numbering before any run.
pub fn Numbering.new() -> Numbering {
  claim result.numbers.is_empty() and result.next == 1

  Numbering { numbers: Map(), next: 1 }
}

// The plan has all of its run's numbers, and they don't contradict each other.
pub spec fn is_numbered_well(plan: Plan) -> Bool {
  plan.precinct is none
    and plan.next_number >= 1
    and plan.styles.all_distinct(style => style.number)
    and plan.styles.all_distinct(style => look_of(style.ballot))
    and every style in plan.styles { 1 <= style.number < plan.next_number }
}

// Fails if the plan's numbers contradict each other, which takes an edit by hand. It also fails for
// one precinct's part, since every ballot that the part leaves out would lose its number.
pub fn Numbering.of(plan: Plan) -> Numbering fails Refused {
  claim if succeeds {
    every style in plan.styles { result.numbers.get(look_of(style.ballot)) == style.number }
  }

  claim if succeeds {
    every look, _ in result.numbers {
      any style in plan.styles { look_of(style.ballot) == look }
    }
  }

  claim if succeeds { result.next == plan.next_number }
  claim succeeds == is_numbered_well(plan)

  if plan.precinct is some(precinct) { fail Refused { problems: [:partial_plan(precinct)] } }
  if plan.next_number < 1 { fail damaged(plan.next_number) }
  var numbers = Map<Look, Int>(), used = Set<Int>(), looks = LookCache()
  for done, style in plan.styles {
    invariant every _, number in numbers { used.has(number) }
    invariant every number: Int {
      used.has(number) == any earlier in plan.styles[..done] { earlier.number == number }
    }

    look = looks.get(style.ballot)
    is_repeat = used.has(style.number) or numbers.has(look)
    if is_repeat or not 1 <= style.number < plan.next_number { fail damaged(style.number) }
    numbers[look] = style.number
    used.add(style.number)
  }

  Numbering { numbers, next: plan.next_number }
}

fn damaged(number: Int) -> Refused { Refused { problems: [:damaged_numbering(number)] } }

// A ballot that looks the same still has its number, and a new one has one that was never used.
pub spec fn Numbering.allows(self, ballot: Ballot, number: Int) -> Bool {
  if @numbers.get(look_of(ballot)) is some(had) { number == had } else { number >= @next }
}

// Returns a number for each ballot, and the next number that's free after that.
internal fn Numbering.assign(self, ballots: [Ballot]) -> (List<Int>, Int) fails Refused {
  proved require ballots.all_distinct(ballot => look_of(ballot))
  claim if @next + ballots.size <= Int.max_value() { succeeds }
  claim if succeeds {
    (numbers, next) = result
    numbers.size == ballots.size
      and next >= @next
      and numbers.all_distinct(number => number)
      and every at, number in numbers { 1 <= number < next and @allows(ballots[at], number) }
  }

  var numbers = List<Int>(), next = @next, looks = LookCache()
  for done, ballot in ballots {
    invariant numbers.size == done and next >= @next and numbers.all_distinct(number => number)
    invariant every at, number in numbers { 1 <= number < next and @allows(ballots[at], number) }

    if @numbers.get(looks.get(ballot)) is some(had) {
      numbers.push(had)
    } else {
      numbers.push(next)
      next = next.checked_add(1) else fail damaged(@next)
    }
  }

  (numbers, next)
}
