import ./cats { contact_moves, kittens }

test "every litter has a bully, a gentle runt, and five different coats" (number: Int) {
  litter = Litter(number)
  expect contact_moves.sum(move => Int(litter.born_force(:bully, move))) == 19
  expect contact_moves.all(move => litter.born_force(:runt, move) <= gentle)
  expect Set.of(kittens.map(cat => litter.coat(cat))).size == 5
}

expect Litter(0).name(:runt) == "Pip"
expect Litter(1).name(:bully) == "Dumpling"
