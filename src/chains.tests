import ./model
import ./fixtures

test "a chain is in a tree's line just if a walk over the tree keeps it" (steps: List<model.Step>) {
  choice = model.each_choice()
  for tree in model.grow(steps) {
    filter = fixtures.filter_of(choice, model.names_in([tree]))
    for names in model.all_chains(3) {
      expect Chain { names }.is_in(model.written([tree]), filter)
        == (model.kept([tree], names, choice).size > 0)
    }
  }
}
