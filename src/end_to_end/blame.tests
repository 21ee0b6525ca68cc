// Tests of `blame`.
import server/scenarios { run_command, write_file }
import ../main {
  FewCalls, FewSamples, Row, expected_row, holder_of, printed, query, rows_of, with_shop,
  with_trees,
}
import ../model

fn unmarked_row(name: Str, found: [model.Occurrence]) -> Row {
  Row { name, found: found.size, failed: found.count(one => one.failed) }
}

fn check_samples(trees: [model.Tree], back: Int, min_samples: Int, limit: Size) {
  for chain in ["db", "web", "web db"] {
    outcome = query("blame index {chain} --back {back} --min-samples {min_samples} -n {limit}")
    callers = model.callers(trees, chain.words().map(name => Text(name)), back)
    expect outcome.exit_code == 0
    expect holder_of("likeliest trouble", outcome.stdout)
      == (model.likeliest_trouble(callers, min_samples) else "none")

    listed = callers.first_items(limit).map(caller => expected_row(caller, min_samples))
    expect rows_of(outcome.stdout).filter(row => row.mark is not none)
      == listed.filter(row => row.mark is not none)
  }
}

test "blame lists the callers, and names the most failures and the likeliest trouble"
    with scenarios {
  trees = "web(cart(db))\n".repeat(80)
    + "web(cart(db!))\n".repeat(20)
    + "app(cart(db db!))\n".repeat(15)
    + "cron(cart(db!))\n".repeat(2)
    + "cart(db!)\n"
  with_trees(trees, () => {
    expect query("blame index cart db") == printed("""
      cart db: 133 found, 38 failed (28.57%)

      caller       found  failed     rate
      web            100      20   20.00%
      app             30      15   50.00%  too few samples (15 trees)
      cron             2       2  100.00%  too few samples (2 trees)
      (no caller)      1       1  100.00%

      most failures: web, with 100 found, 20 failed (20.00%)
      likeliest trouble: web, with 100 found, 20 failed (20.00%)

      """)
    expect query("blame index cart db --min-samples 15").stdout
      .ends_with("likeliest trouble: app, with 30 found, 15 failed (50.00%)\n")
    expect query("blame index db --back 2 --min-samples 2 -n 1") == printed("""
      db: 133 found, 38 failed (28.57%)

      caller       found  failed     rate
      web            100      20   20.00%
      (2 more)        32      17   53.13%
      (no caller)      1       1  100.00%

      most failures: web, with 100 found, 20 failed (20.00%)
      likeliest trouble: cron, with 2 found, 2 failed (100.00%)

      """)
  })
}

test "one request's retries don't make its caller the likeliest trouble" with scenarios {
  trees = "cron({"db! ".repeat(30)})\n" + "web(db!)\nweb(db)\n".repeat(500)
  with_trees(trees, () => {
    expect query("blame index db").stdout.lines().last()
      == "likeliest trouble: web, with 1000 found, 500 failed (50.00%)"
  })
}

test "a tree is one sample for each caller that has the chain in it" with scenarios {
  trees = """
    cron(db! db! db! db!)
    web(db!)
    web(db!)
    web(db cart(db))
    app(cart(db!) pay(db!))
    app(cart(db! db) cart(db))
    cron(mail)
    db!

    """
  with_trees(trees, () => {
    write_file("day", trees)
    expect run_command("build day -o index") == printed("8 trees, 27 calls, 7 services\n")
    expect query("blame index db --min-samples 3") == printed("""
      db: 14 found, 10 failed (71.43%)

      caller       found  failed     rate
      cron             4       4  100.00%  too few samples (1 tree)
      cart             5       2   40.00%
      web              3       2   66.67%
      pay              1       1  100.00%  too few samples (1 tree)
      (no caller)      1       1  100.00%

      most failures: cron, with 4 found, 4 failed (100.00%)
      likeliest trouble: web, with 3 found, 2 failed (66.67%)

      """)
    expect query("blame index db --back 2 --min-samples 3") == printed("""
      db: 14 found, 10 failed (71.43%)

      caller       found  failed    rate
      app              5       3  60.00%  too few samples (2 trees)
      web              1       0   0.00%  too few samples (1 tree)
      (no caller)      8       7  87.50%

      most failures: app, with 5 found, 3 failed (60.00%)
      likeliest trouble: none, as no caller with 3 or more samples has a failure

      """)
    expect query("blame index cart db --min-samples 2") == printed("""
      cart db: 5 found, 2 failed (40.00%)

      caller  found  failed    rate
      app         4       2  50.00%
      web         1       0   0.00%  too few samples (1 tree)

      most failures: app, with 4 found, 2 failed (50.00%)
      likeliest trouble: app, with 4 found, 2 failed (50.00%)

      """)
    expect query("blame index db --min-samples 2 -n 1") == printed("""
      db: 14 found, 10 failed (71.43%)

      caller       found  failed     rate
      cron             4       4  100.00%  too few samples (1 tree)
      (3 more)         9       5   55.56%
      (no caller)      1       1  100.00%

      most failures: cron, with 4 found, 4 failed (100.00%)
      likeliest trouble: web, with 3 found, 2 failed (66.67%)

      """)
  })
}

test "the floor is 30 trees unless another is given, and a mark has plain digits" with scenarios {
  trees = "a(db!)\n".repeat(29) + "b(db! db)\n".repeat(30) + "c(db)\n".repeat(1000)
  with_trees(trees, () => {
    expect query("blame index db").stdout.contains("likeliest trouble: b,")
    expect query("blame index db --min-samples 1001").stdout.contains("(1000 trees)\n")
  })
}

test "blame says so when no caller can be named" with scenarios {
  with_shop(() => {
    expect query("blame index cart db").stdout
      .ends_with("likeliest trouble: none, as no caller with 30 or more samples has a failure\n")
    expect query("blame index web").stdout.contains("most failures: none, as no caller has any\n")
    expect query("blame index web db") == printed("web db: 0 found\n")
    expect query("blame index db --back 0").exit_code == 2
  })
}

test "blame's first line is count's, and its rows are those of a walk over the trees" (
  steps: List<model.Step>,
  back: FewCalls,
) with scenarios {
  trees = model.grow(steps)
  with_trees(model.written(trees), () => {
    for chain in model.all_chains(2) {
      lines = query("blame index {chain.join(" ")} --back {back}").stdout
      expect lines.starts_with(query("count index {chain.join(" ")}").stdout)

      by_caller = model.occurrences(trees, chain)
        .group_by(one => copy one.callers.get(one.callers.size - back) else "(no caller)")
      expect rows_of(lines).map(row => Row { ..row, mark: none }).sorted_by(row => row.name[..])
        == by_caller
          .map((caller, found) => unmarked_row(caller, found))
          .sorted_by(row => row.name[..])
    }
  })
}

test "the printed trouble and marks go by the different trees that a walk finds" (
  steps: List<model.Step>,
  back: FewCalls,
  min_samples: FewSamples,
  limit: FewSamples,
) with scenarios {
  trees = model.grow(steps)
  with_trees(model.written(trees), () => check_samples(trees, back, min_samples, limit))
}

test "the trouble and marks are a walk's with a floor at or just above a caller's trees" (
  seed: u8,
  back: FewCalls,
  is_above: Bool,
  limit: FewSamples,
) with scenarios {
  trees = model.random_trees(seed, 150)
  with_trees(model.written(trees), () => {
    for caller in model.callers(trees, ["db"], back) {
      check_samples(trees, back, caller.trees + Int(is_above), limit)
    }
  })
}

test "blame's rows, marks and trouble go by the occurrences that a walk keeps" (
  seed: u8,
  back: FewCalls,
  min_samples: FewSamples,
) with scenarios {
  (trees, choice) = (model.random_trees(seed, seed), model.each_choice())
  with_trees(model.written(trees), () => {
    for chain in ["db", "web db"] {
      names = chain.words().map(name => Text(name))
      callers = model.callers(trees, names, back, choice)
      var expected = callers.map(caller => expected_row(caller, min_samples))
      rest = model.kept(trees, names, choice).filter(one => one.callers.size < back)
      if rest.size > 0 { expected.push(unmarked_row("(no caller)", rest)) }

      options = "--back {back} --min-samples {min_samples}{choice.written()}"
      outcome = query("blame index {chain} {options}")
      expect outcome.exit_code == 0 and rows_of(outcome.stdout) == expected
      expect holder_of("likeliest trouble", outcome.stdout)
        == (model.likeliest_trouble(callers, min_samples) else "none")
    }
  })
}
