// Shows that a rule allows a contest only one starting order.
part of name_order

internal proof fn start_is_unique(
  order: NameOrder,
  contest: Contest,
  names: [Text],
  others: [Text],
) {
  claim if order.starts(contest, names) and order.starts(contest, others) { names == others }

  if order is not :as_listed and order.starts(contest, names) and order.starts(contest, others) {
    sorted_by_name(order, contest, names)
    sorted_by_name(order, contest, others)
    same_members_sorted(
      names,
      others,
      (a, b) => key_for(order, contest, a) < key_for(order, contest, b),
    )
  }
}

spec fn key_for(order: NameOrder, contest: Contest, name: Text) -> List<List<Int>> {
  candidate = contest.candidates.first_where(candidate => candidate.name == name) else return []
  order.key_of(candidate)
}

proof fn sorted_by_name(order: NameOrder, contest: Contest, names: [Text]) {
  require order is not :as_listed, order.starts(contest, names)
  claim is_permutation(names, contest.names())
  claim names.strictly_sorted((a, b) => key_for(order, contest, a) < key_for(order, contest, b))

  prove every name in names {
    any candidate in contest.candidates { candidate.name == name }
  }
}
