// Tests of `examples`.
import io
import server/scenarios { run_command, write_file }
import ../chains
import ../examples
import ../forgeries
import ../format { Unreadable }
import ../indexes { Index }
import ../main { check_examples, printed, query, refused, untidy, with_shop, with_trees }
import ../model
import ../fixtures

test "examples prints up to -n trees, starting with those where the chain failed" with scenarios {
  with_shop(() => {
    failing = "1: web(auth cart(db!) pay(db))\n2: app(cart(db! db))\n"
    expect query("examples index cart db -n 2") == printed(failing)
    expect query("examples index cart db -n 9")
      == printed(failing + "3: web(cart(cache db))\n4: cart(db)\n")
    expect query("examples index db").stdout.lines().size == 3
    expect query("examples index web db") == printed("")
    expect query("examples index").exit_code == 2
  })
}

test "a tree that lacks the chain isn't shown, whatever the index says" with scenarios {
  with_shop(() => {
    // This relabels the call that failed, so that the tree reads a(c! c).
    write_file("forged", forgeries.forged(fixtures.file_of("a(b! c)"), 24, 0b11))
    expect run_command("trees forged") == printed("a(c! c)\n")
    expect run_command("examples forged a b") == refused(Unreadable.inconsistent.message)
  })
}

test "if a tree in a later batch lacks the chain, no example is shown" with scenarios {
  line = "c(b {"e ".repeat(49)}e)\n"
  file = fixtures.file_of(line.repeat(12_000) + "a(aa c(b))")
  with_shop(() => {
    write_file("index", file)
    var batches = 0
    examples.show(Index(io.open("index")), chains.parse("c b"), 20_000, none, _ => { batches += 1 })

    expect batches > 1
    expect run_command("examples index c b -n 20000") == printed(
      List.filled_by(12_000, tree => "{tree + 1}: {line}").join("") + "12001: a(aa c(b))\n"
    )

    write_file("forged", forgeries.forged(file, fixtures.catalog_of(file).shelves[1].at, 0))
    expect run_command("examples forged c b -n 20000") == refused(Unreadable.inconsistent.message)
  })
}

test "the printed examples are the trees in which a walk finds the chain" (steps: List<model.Step>)
    with scenarios {
  trees = model.grow(steps)
  with_trees(model.written(trees), () => {
    for chain in model.all_chains(2) { check_examples(trees, chain, model.Choice {}) }
  })
}

test "only a kept occurrence makes a tree an example, or puts it first" (seed: u8) with scenarios {
  (trees, choice) = (model.random_trees(seed, seed), model.each_choice())
  with_trees(model.written(trees), () => {
    for chain in ["db", "web db"] {
      check_examples(trees, chain.words().map(name => Text(name)), choice)
    }
  })
}

test "a failure above the chain doesn't put an example first" with scenarios {
  with_trees(untidy, () => {
    expect query("examples index db --not-under web -n 9")
      == printed("3: -x(cart(db) pay)\n4: café!(db)\n")
  })
}
