// Uses the library directly, to find the ballot for one map unit.
import ballots/election { Candidate, Contest, Election, Jurisdiction }
import ballots/geography { Geography }
import ballots/plan { generate }
import ballots/rotation { Rotation }

fn main() {
  map = Geography {
    precincts: Map.of_pairs([("P1", Set.of(["101"])), ("P2", Set.of(["201", "202"]))]),
    districts: Map.of_pairs([("city", Set.of(["101", "201"]))]),
  }

  rules = Jurisdiction { rotation: Rotation { by: :precinct, order: ["P1", "P2"] } }
  mayor = Contest {
    id: "mayor",
    title: "Mayor",
    jurisdiction: "city",
    districts: Set.of(["city"]),
    candidates: [Candidate { name: "Ann Lee" }, Candidate { name: "Bo Diaz" }],
  }

  plan =
    generate(Election { jurisdictions: Map.of_pairs([("city", rules)]), contests: [mayor] }, map)
  if plan.style_for("201") is some(style) {
    Console.print("style {style.number}: {style.ballot[0].candidates.join(", ")}")
  }
}
