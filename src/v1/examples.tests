import ../chains
import ../fixtures { plain_index_of }
import ../model

type Limit = Int where 0 <= it <= 6

fn check_against_walk(trees: [model.Tree], limit: Size) {
  index = plain_index_of(model.written(trees))
  for chain in model.all_chains(2) {
    found = model.occurrences(trees, chain)
    having = Set.of(found.map(one => one.tree))
    failing = Set.of(found.filter(one => one.failed).map(one => one.tree))

    chosen = trees_with(index, [index.find_named(chains.parse(chain.join(" ")))], limit)
    expect chosen.all(tree => having.has(tree))
    expect chosen.size == min(limit, having.size) and Set.of(chosen).size == chosen.size
    expect chosen.count(tree => failing.has(tree)) == min(limit, failing.size)
    expect chosen.is_sorted_by(tree => (not failing.has(tree), tree))
  }
}

test "examples have the chain, differ, and show failures first" (
  steps: List<model.Step>,
  limit: Limit,
) {
  check_against_walk(model.grow(steps), limit)
}

test "with a high enough limit, every tree that has the chain is found" {
  check_against_walk(model.random_trees(3, 1500), 1500)
}

test "one deep tree that has the chain throughout is climbed only once" {
  index = plain_index_of("a(".repeat(5000) + "a" + ")".repeat(5000))
  expect trees_with(index, [index.find([0])], 3) == [0]
}
