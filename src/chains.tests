import ./model

test "a chain is in a tree's line just if a walk over the tree finds it" (steps: List<model.Step>) {
  for tree in model.grow(steps) {
    for names in model.all_chains(3) {
      expect Chain { names }.is_in(model.written([tree]))
        == (model.occurrences([tree], names).size > 0)
    }
  }
}
