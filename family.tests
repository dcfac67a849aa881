test "the tree remembers cells that divided or vanished" {
  var tree = FamilyTree.new(2)
  tree.record_division(1)
  tree.record_division(3)
  tree.record_vanishing(2)
  expect tree.lives.map(life => life.fate)
    == [:living, :divided(2, 3), :vanished, :divided(4, 5), :living, :living]
  expect tree.lives[5] == Life { parent: 3, founder: 1, generation: 2, fate: :living }
  expect tree.lineage(5) == [5, 3, 1] and tree.lineage(2) == [2, 1] and tree.lineage(0) == [0]
  expect tree.is_living(0) and not tree.is_living(each(-1, 1, 2, 6))
}

test "a planted cell founds a line of its own" {
  var tree = FamilyTree.new(1)
  tree.record_division(0)
  tree.record_planting()
  tree.record_division(3)
  expect tree.founder_count == 2
  expect tree.lives[3] == Life { parent: none, founder: 3, generation: 0, fate: :divided(4, 5) }
  expect tree.lineage(5) == [5, 3] and tree.lineage(2) == [2, 0]
}
