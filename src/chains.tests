import ./model
import ./samples

test "a chain is in a tree's line just if a walk over the tree keeps it" (steps: List<model.Step>) {
  choice = model.each_choice()
  for tree in model.grow(steps) {
    conditions = samples.filter_of(choice).conditions(name => model.names_in([tree]).has(name))
    for names in model.all_chains(3) {
      expect Chain { names }.is_in(model.written([tree]), conditions)
        == (model.kept([tree], names, choice).size > 0)
    }
  }
}
