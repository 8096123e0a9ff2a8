import ./fixtures { keeping, one_spare }

fn Lineup.move(self, id: Str, to: Place) -> Move {
  some(:keeper(from)) = @crew.places.get(id) else panic("they aren't a keeper")
  Move { id, from, to }
}

test "a move needs room and another run, and leaves no kept lock bare" {
  lineup = one_spare()
  expect lineup.allows(lineup.move("ed", each(keeping(1, 2), keeping(3, 5))))
  expect lineup.allows(lineup.move("bo", keeping(5, 6)))
  expect not lineup.allows(lineup.move("bo", keeping(4, 6)))
  expect not lineup.allows(lineup.move("bo", keeping(1, 2)))
  expect not lineup.allows(lineup.move("ed", each(keeping(4, 4), Place.waiting)))
  expect not lineup.allows(Move { ..lineup.move("ed", keeping(1, 2)), id: each("lee", "tess") })
}

test "only a qualified lead with no trainee moves to the lead, and only if it's empty" {
  (is_qualified, has_trainee, is_empty) = (each(true, false), each(true, false), each(true, false))
  var lineup = one_spare()
  if is_qualified { lineup.qualified_leads.push("ed") }
  if not has_trainee { lineup.crew.withdraw("tess") }
  if is_empty { lineup.crew.withdraw("lee") }
  expect lineup.allows(lineup.move("ed", :lead)) == (is_qualified and is_empty and not has_trainee)
}

test "nobody moves who is staying put or unqualified, or who has only such a keeper beside them" {
  move = one_spare().move("ed", keeping(1, 2))
  expect not Lineup { ..one_spare(), staying: ["ed"] }.allows(move)
  expect not Lineup { ..one_spare(), unqualified: [each("ed", "ann")] }.allows(move)
  expect Lineup { ..one_spare(), staying: ["ann"] }.allows(move)
}

test "a plan has to leave no gap, crowd no lock and move nobody twice" {
  lineup = one_spare()
  to_wharf = lineup.move("ed", keeping(1, 1))
  expect lineup.is_covered_by([lineup.move("ed", keeping(1, 2))], [])
  expect lineup.is_covered_by([copy to_wharf], [keeping(2, 2)])
  expect not lineup.is_covered_by([copy to_wharf], [])
  expect not lineup.is_covered_by([], [keeping(1, 2), each(keeping(4, 4), Place.lead)])

  onwards = lineup.after(to_wharf).move("ed", keeping(1, 2))
  expect not lineup.is_covered_by([to_wharf, onwards], [])
}
