test "the notes don't say that a limb will soon die when it outlives the game" {
  var tended = Tree.wild(1, 35)
  for which in 0..19 { _ = tended.prune(which) }
  said = advice(tended, Tree.wild(1, 35))
  while tended.age() < 40 { tended.grow() }
  expect tended.limbs[19..].all(branch => branch.life is :living)
  expect not said.contains("soon die")
}
