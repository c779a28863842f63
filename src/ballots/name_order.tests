import ./helpers { contest }

// Each candidate's name is also their sort name. Returns the names in order, or the problem.
fn arranged(order: NameOrder, names: Str) -> Text {
  candidates = names.split_text(" / ").map(name => Candidate { name, sort_name: name })
  sorted = order.arrange(Contest { ..contest("x", "city", ""), candidates }) catch refused {
    return refused.problems[0].text()
  }

  sorted.join(" / ")
}

test "listed names stay as they are, and need no sort names" {
  expect NameOrder.as_listed.arrange(contest("x", "city", "B A")) == ["B", "A"]
}

test "alphabetical order goes by surname and then by given name" {
  expect arranged(:alphabetical, "Leeds, Al / Lee, Zoe / Lee, Ann / Diaz, Bo")
    == "Diaz, Bo / Lee, Ann / Lee, Zoe / Leeds, Al"
}

test "case, spaces and punctuation don't count" {
  expect arranged(:alphabetical, "O'Neil / Olsen / de Leon / Dean / O’Day / Dunn")
    == "Dean / de Leon / Dunn / O’Day / Olsen / O'Neil"
}

test "a drawn alphabet applies to every letter" {
  drawn = each("RWQOJMVAHBSGZXNTCIEKUPDYFL", "r w q o j m v a h b s g z x n t c i e k u p d y f l")
  expect arranged(:alphabet(drawn), "Adams / Rao / Ross / Lee") == "Ross / Rao / Adams / Lee"
}

test "a letter outside the alphabet is refused, and an alphabet may add it" {
  expect arranged(:alphabetical, "Peña / Penn")
    == "contest x can't sort Peña, since its jurisdiction's alphabet has no ñ"
  expect arranged(:alphabet("ABCDEFGHIJKLMNÑOPQRSTUVWXYZ"), "Pen\u{303}a / Penn")
    == "Penn / Pen\u{303}a"
}

test "a tie is refused" {
  expect arranged(:alphabetical, "ONeil / Lee / O'Neil")
    == "contest x can't sort ONeil and O'Neil, since their sort names tie"
}

test "sorting needs a sort name" {
  candidates = [Candidate { name: "Ann Lee", sort_name: each(none, "", " , ") }]
  expect NameOrder.alphabetical.arrange(Contest {
    ..contest("x", "city", ""),
    candidates,
  }) fails Refused { problems: [:no_sort_name("x", "Ann Lee")] }
}
