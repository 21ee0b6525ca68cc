// These tests run the real main on a simulated machine.
import sim
import tasks
import server/scenarios {
  CommandResult, check_all_or_nothing, check_concurrent, read_file, read_file_bytes, run_command,
  start_command, write_file,
}
import ./forgeries
import ./model
import ./samples
import ./syntax
import ./v1/index_file

const shop = """
  web(auth cart(db!) pay(db))
  app(cart(db! db))
  web(cart(cache db))
  cart(db)

  """

const ads = """
  web(ads(cart(db!)) cart(db))
  app(ads(rank(cart(db!))) pay(db))
  app(ads(ads(db!)) cart(db))
  web(ads(cache) cart(db db))
  web(ads(db) pay(db!))
  cron(db! db! db! db!)
  app(cart(db) pay(db))
  web(cart(db(db)))
  db

  """

// It has a byte-order mark, CR LF, blank lines, odd spacing and odd names.
const untidy =
  "\u{feff}web( auth, cart(db!,db) )\r\n\n , \na(a(a!))\n-x(cart(db) pay())\ncafé!(db)\n"

type FewCalls = Int where 1 <= it <= 3
type FewSamples = Int where 0 <= it <= 4

// Runs a test's commands on a machine that has the trees in `shop`, their index in `index`, and the
// same in the first format in `old`.
fn with_shop(scene: fn()) {
  scenarios.run(main, autostart: false, files: [("shop", shop), ("other", "cart(db!)\n")], () => {
    expect run_command("build shop -o index") == printed("4 trees, 16 calls, 7 services\n")
    write_file("old", in_first_format(shop))
    scene()
  })
}

// Like `with_shop`, but both indexes are of these trees.
fn with_trees(trees: Str, scene: fn()) {
  with_shop(() => {
    // `build` won't make an index of no trees, but one that an earlier version made has to open.
    if trees.is_empty() {
      write_file("index", samples.file_of(trees))
    } else {
      expect run_command("build - -o index", input: trees).exit_code == 0
    }

    write_file("old", in_first_format(trees))
    scene()
  })
}

fn in_first_format(trees: [u8]) -> List<u8> {
  var file = List<u8>()
  index_file.write(samples.plain_index_of(trees), piece => file.extend(piece))
  file
}

// Runs a command on `index`, and checks that it does just the same on `old`.
fn query(command: Str, input: Str = "") -> CommandResult {
  (verb, some(rest)) = command.cut_text(" index") else panic("a question is put to `index`")
  outcome = run_command(command, input: input)
  expect run_command("{verb} old{rest}", input: input) == outcome
  outcome
}

fn printed(stdout: Str) -> CommandResult { CommandResult { stdout } }

fn refused(message: Str) -> CommandResult {
  CommandResult { exit_code: 1, stderr: "callpath: {message}\n" }
}

fn warnings_of(names: [Str]) -> Text {
  names.map(name => "callpath: no tree has a service named {name}\n").join("")
}

fn found_and_failed(question: Str) -> (Int, Int) {
  numbers = query("count index {question}").stdout.words().filter_map(word => word.to_int())
  (numbers[0], numbers.get(1) else 0)
}

fn check_examples(trees: [model.Tree], chain: [Text], choice: model.Choice) {
  var failing = "", others = ""
  kept = model.kept(trees, chain, choice)
  for number, tree in trees {
    found = kept.filter(one => one.tree == number)
    edit lines = if found.any(one => one.failed) { failing } else { others }
    if not found.is_empty() { lines.add("{number + 1}: {tree.written()}\n") }
  }

  outcome = query("examples index {chain.join(" ")} -n {trees.size}{choice.written()}")
  expect outcome.exit_code == 0 and outcome.stdout == failing + others
}

// A row of `blame`'s or `upstream`'s table. `mark` is what follows "too few samples".
data Row { name: Text, found: Int, failed: Int, mark: Text? = none }

fn rows_of(report: Str) -> List<Row> {
  report.lines().filter(line => line.contains("%") and not line.ends_with("%)")).map(line => {
    (name, some(rest)) = line.cut_text("  ") else panic("two spaces end a cell")
    numbers = rest.words().filter_map(word => word.to_int())
    mark = rest.cut_text("  too few samples ").1.map(trees => Text(trees))
    Row { name, found: numbers[0], failed: numbers[1], mark }
  })
}

fn expected_row(caller: model.Caller, min_samples: Int) -> Row {
  trees = if caller.trees == 1 { "(1 tree)" } else { "({caller.trees} trees)" }
  mark: Text? = if caller.trees < min_samples { trees } else { none }
  Row { name: caller.name, found: caller.found, failed: caller.failed, mark }
}

// Returns the service that a report gives a title, such as "best lead", or else "none".
fn holder_of(title: Str, report: Str) -> Text {
  (report.cut_text("{title}: ").1 else "none").trim().cut(',').0
}

test "count" with scenarios {
  with_shop(() => {
    expect query("count index cart db") == printed("cart db: 5 found, 2 failed (40.00%)\n")
    expect query("count index 'web cart' db")
      == printed("web cart db: 2 found, 1 failed (50.00%)\n")
    expect query("count index web db") == printed("web db: 0 found\n")
    expect query("count index cart dv") == CommandResult {
      stdout: "cart dv: 0 found\n",
      stderr: "callpath: no tree has a service named dv\n",
    }

    expect query("count index cart db!").exit_code == 2
  })
}

test "count reads chains from standard input, up to the first bad one" with scenarios {
  with_shop(() => {
    expect query("count index", input: "pay db\n\ndb cart\npay(db)\ndb\n") == CommandResult {
      ..refused("line 4: a chain is just services' names, with spaces between them"),
      stdout: "pay db: 1 found, 0 failed (0.00%)\ndb cart: 0 found\n",
    }
  })
}

test "count skips a spreadsheet's empty row, but counts its line" with scenarios {
  with_trees(endpoints, () => {
    expect query("count index", input: ",\napp,db\n , ,\t,\r\nGET/*,db,\ncron\n,,") == printed("""
      app db: 1 found, 0 failed (0.00%)
      GET/* db: 2 found, 2 failed (100.00%)
      cron: 1 found, 0 failed (0.00%)

      """)
    expect query("count index", input: ",\n,,\ndb!\n")
      == refused("line 3: a chain is just services' names, with spaces between them")

    alone = query("count index ,")
    expect alone.exit_code == 2 and alone.stderr.contains("a chain needs at least one service")
  })
}

test "to count, a line that build skips is the same as an empty one" (gaps: List<List<u8>>)
    with scenarios {
  command = "count index{each("", " --under web")}"
  blanks = gaps.map(picks => picks.map(pick => [",", " ", "\t", "\r"][pick % 4]).join(""))
  with_trees(shop, () => {
    expect run_command("build - -o new", input: blanks.join("\n"))
      == refused("-: there are no trees to index")
    for ending in ["", "\ndb!"] {
      expect query(command, input: blanks.join("\ncart,db\n") + ending)
        == query(command, input: blanks.map(_ => "").join("\ncart,db\n") + ending)
    }
  })
}

test "count answers chains as they arrive, and numbers their lines from the first" with scenarios {
  with_shop(() => {
    process = start_command("count index")
    for sent, line in ["\u{feff}pay db\n", "pay db\n", "\npay db\n"] {
      process.type_text(line)
      _ = tasks.sleep(1s)
      expect process.stdout() == "pay db: 1 found, 0 failed (0.00%)\n".repeat(sent + 1)
    }

    // A byte-order mark is only skipped on the first line, wherever the input is cut.
    process.type_text("\u{feff}db\npay!\n")
    expect process.wait_for_exit(1m) == 1
    expect process.stdout().ends_with("\u{feff}db: 0 found\n")
    expect process.stderr().contains("callpath: line 6: ")
  })
}

test "the printed counts equal a walk over the trees" (steps: List<model.Step>) with scenarios {
  trees = model.grow(steps)
  all_chains = model.all_chains(3)
  with_trees(model.written(trees), () => {
    input = all_chains.map(chain => chain.join(" ")).join("\n")
    output = query("count index", input: input).stdout
    for at, chain in all_chains {
      found = model.occurrences(trees, chain)
      failures = if found.is_empty() { "" } else { ", {found.count(one => one.failed)} failed" }
      expect output.lines()[at].cut_text(" (").0
        == "{chain.join(" ")}: {found.size} found{failures}"
    }
  })
}

test "examples" with scenarios {
  with_shop(() => {
    failing = "1: web(auth cart(db!) pay(db))\n2: app(cart(db! db))\n"
    expect query("examples index cart db -n 2") == printed(failing)
    expect query("examples index cart db -n 9")
      == printed(failing + "3: web(cart(cache db))\n4: cart(db)\n")
    expect query("examples index db").stdout.lines().size == 3
    expect query("examples index web db") == printed("")
    expect query("examples index").exit_code == 2
  })
}

test "a tree that lacks the chain isn't shown, whatever the index says" with scenarios {
  with_shop(() => {
    // This relabels the call that failed, so that the tree reads a(c! c).
    write_file("forged", forgeries.forged(samples.file_of("a(b! c)"), 24, 0b11))
    expect run_command("trees forged") == printed("a(c! c)\n")
    expect run_command("examples forged a b") == refused(Unreadable.inconsistent.message)
  })
}

test "nor is any other, even if they're too many to print at once" with scenarios {
  line = "c(b {"e ".repeat(49)}e)\n"
  file = samples.file_of(line.repeat(12_000) + "a(aa c(b))")
  with_shop(() => {
    write_file("index", file)
    var batches = 0
    examples.show(Index(io.open("index")), chains.parse("c b"), 20_000, none, _ => { batches += 1 })

    expect batches > 1
    expect run_command("examples index c b -n 20000") == printed(
      List.filled_by(12_000, tree => "{tree + 1}: {line}").join("") + "12001: a(aa c(b))\n"
    )

    write_file("forged", forgeries.forged(file, samples.catalog_of(file).shelves[1].at, 0))
    expect run_command("examples forged c b -n 20000") == refused(Unreadable.inconsistent.message)
  })
}

test "the printed examples are the trees in which a walk finds the chain" (steps: List<model.Step>)
    with scenarios {
  trees = model.grow(steps)
  with_trees(model.written(trees), () => {
    for chain in model.all_chains(2) { check_examples(trees, chain, model.Choice {}) }
  })
}

test "blame" with scenarios {
  trees = "web(cart(db))\n".repeat(80)
    + "web(cart(db!))\n".repeat(20)
    + "app(cart(db db!))\n".repeat(15)
    + "cron(cart(db!))\n".repeat(2)
    + "cart(db!)\n"
  with_trees(trees, () => {
    expect query("blame index cart db") == printed("""
      cart db: 133 found, 38 failed (28.57%)

      caller       found  failed     rate
      web            100      20   20.00%
      app             30      15   50.00%  too few samples (15 trees)
      cron             2       2  100.00%  too few samples (2 trees)
      (no caller)      1       1  100.00%

      most failures: web, with 100 found, 20 failed (20.00%)
      likeliest trouble: web, with 100 found, 20 failed (20.00%)

      """)
    expect query("blame index cart db --min-samples 15").stdout
      .ends_with("likeliest trouble: app, with 30 found, 15 failed (50.00%)\n")
    expect query("blame index db --back 2 --min-samples 2 -n 1") == printed("""
      db: 133 found, 38 failed (28.57%)

      caller       found  failed     rate
      web            100      20   20.00%
      (2 more)        32      17   53.13%
      (no caller)      1       1  100.00%

      most failures: web, with 100 found, 20 failed (20.00%)
      likeliest trouble: cron, with 2 found, 2 failed (100.00%)

      """)
  })
}

test "one request's retries don't make its caller the likeliest trouble" with scenarios {
  trees = "cron({"db! ".repeat(30)})\n" + "web(db!)\nweb(db)\n".repeat(500)
  with_trees(trees, () => {
    expect query("blame index db").stdout.lines().last()
      == "likeliest trouble: web, with 1000 found, 500 failed (50.00%)"
  })
}

test "a tree is one sample for each caller that has the chain in it" with scenarios {
  trees = """
    cron(db! db! db! db!)
    web(db!)
    web(db!)
    web(db cart(db))
    app(cart(db!) pay(db!))
    app(cart(db! db) cart(db))
    cron(mail)
    db!

    """
  with_trees(trees, () => {
    write_file("day", trees)
    expect run_command("build day -o index") == printed("8 trees, 27 calls, 7 services\n")
    expect query("blame index db --min-samples 3") == printed("""
      db: 14 found, 10 failed (71.43%)

      caller       found  failed     rate
      cron             4       4  100.00%  too few samples (1 tree)
      cart             5       2   40.00%
      web              3       2   66.67%
      pay              1       1  100.00%  too few samples (1 tree)
      (no caller)      1       1  100.00%

      most failures: cron, with 4 found, 4 failed (100.00%)
      likeliest trouble: web, with 3 found, 2 failed (66.67%)

      """)
    expect query("blame index db --back 2 --min-samples 3") == printed("""
      db: 14 found, 10 failed (71.43%)

      caller       found  failed    rate
      app              5       3  60.00%  too few samples (2 trees)
      web              1       0   0.00%  too few samples (1 tree)
      (no caller)      8       7  87.50%

      most failures: app, with 5 found, 3 failed (60.00%)
      likeliest trouble: none, as no caller with 3 or more samples has a failure

      """)
    expect query("blame index cart db --min-samples 2") == printed("""
      cart db: 5 found, 2 failed (40.00%)

      caller  found  failed    rate
      app         4       2  50.00%
      web         1       0   0.00%  too few samples (1 tree)

      most failures: app, with 4 found, 2 failed (50.00%)
      likeliest trouble: app, with 4 found, 2 failed (50.00%)

      """)
    expect query("blame index db --min-samples 2 -n 1") == printed("""
      db: 14 found, 10 failed (71.43%)

      caller       found  failed     rate
      cron             4       4  100.00%  too few samples (1 tree)
      (3 more)         9       5   55.56%
      (no caller)      1       1  100.00%

      most failures: cron, with 4 found, 4 failed (100.00%)
      likeliest trouble: web, with 3 found, 2 failed (66.67%)

      """)
  })
}

test "the floor is 30 trees unless another is given, and a mark has plain digits" with scenarios {
  trees = "a(db!)\n".repeat(29) + "b(db! db)\n".repeat(30) + "c(db)\n".repeat(1000)
  with_trees(trees, () => {
    expect query("blame index db").stdout.contains("likeliest trouble: b,")
    expect query("blame index db --min-samples 1001").stdout.contains("(1000 trees)\n")
  })
}

test "blame, with nobody to name" with scenarios {
  with_shop(() => {
    expect query("blame index cart db").stdout
      .ends_with("likeliest trouble: none, as no caller with 30 or more samples has a failure\n")
    expect query("blame index web").stdout.contains("most failures: none, as no caller has any\n")
    expect query("blame index web db") == printed("web db: 0 found\n")
    expect query("blame index db --back 0").exit_code == 2
  })
}

test "blame's first line is count's, and its rows are those of a walk over the trees" (
  steps: List<model.Step>,
  back: FewCalls,
) with scenarios {
  trees = model.grow(steps)
  with_trees(model.written(trees), () => {
    for chain in model.all_chains(2) {
      lines = query("blame index {chain.join(" ")} --back {back}").stdout
      expect lines.starts_with(query("count index {chain.join(" ")}").stdout)

      by_caller = model.occurrences(trees, chain)
        .group_by(one => copy one.callers.get(one.callers.size - back) else "(no caller)")
      expect rows_of(lines).map(row => Row { ..row, mark: none }).sorted_by(row => row.name[..])
        == by_caller
          .map((caller, found) => unmarked_row(caller, found))
          .sorted_by(row => row.name[..])
    }
  })
}

fn unmarked_row(name: Str, found: [model.Occurrence]) -> Row {
  Row { name, found: found.size, failed: found.count(one => one.failed) }
}

fn check_samples(trees: [model.Tree], back: Int, min_samples: Int, limit: Size) {
  for chain in ["db", "web", "web db"] {
    outcome = query("blame index {chain} --back {back} --min-samples {min_samples} -n {limit}")
    callers = model.callers(trees, chain.words().map(name => Text(name)), back)
    expect outcome.exit_code == 0
    expect holder_of("likeliest trouble", outcome.stdout)
      == (model.likeliest_trouble(callers, min_samples) else "none")

    listed = callers.first_items(limit).map(caller => expected_row(caller, min_samples))
    expect rows_of(outcome.stdout).filter(row => row.mark is not none)
      == listed.filter(row => row.mark is not none)
  }
}

test "the printed trouble and marks go by the different trees that a walk finds" (
  steps: List<model.Step>,
  back: FewCalls,
  min_samples: FewSamples,
  limit: FewSamples,
) with scenarios {
  trees = model.grow(steps)
  with_trees(model.written(trees), () => check_samples(trees, back, min_samples, limit))
}

test "and so they do in larger forests, with a floor at or just above a caller's trees" (
  seed: u8,
  back: FewCalls,
  is_above: Bool,
  limit: FewSamples,
) with scenarios {
  trees = model.random_trees(seed, 150)
  with_trees(model.written(trees), () => {
    for caller in model.callers(trees, ["db"], back) {
      check_samples(trees, back, caller.trees + Int(is_above), limit)
    }
  })
}

test "count, under some services and not under others" with scenarios {
  with_trees(ads, () => {
    expect query("count index db --not-under rank --under ads --under app")
      == printed("db (under ads, under app, not under rank): 1 found, 1 failed (100.00%)\n")
    expect query("count index db --under web --under ads --under web")
      == printed("db (under web, under ads, under web): 2 found, 1 failed (50.00%)\n")
    expect query("count index db --under ads --not-under ads")
      == printed("db (under ads, not under ads): 0 found\n")
    expect query("count index --under ads", input: "db\ncart db\nads db\npay db\n") == printed("""
      db (under ads): 4 found, 3 failed (75.00%)
      cart db (under ads): 2 found, 2 failed (100.00%)
      ads db (under ads): 1 found, 1 failed (100.00%)
      pay db (under ads): 0 found

      """)
  })
}

test "nothing is under a service that no tree has, and each gets one warning" with scenarios {
  with_trees(ads, () => {
    expect query("count index db --under adz")
      == CommandResult { stdout: "db (under adz): 0 found\n", stderr: warnings_of(["adz"]) }
    expect query("count index dv --not-under y --under x --under dv --not-under x").stderr
      == warnings_of(["dv", "x", "y"])
    expect query("count index --not-under adz", input: "db\ndv\n") == CommandResult {
      stdout: "db (not under adz): 19 found, 8 failed (42.11%)\ndv (not under adz): 0 found\n",
      stderr: warnings_of(["adz", "dv"]),
    }
  })
}

test "a value that isn't one name is a wrong command line, whatever the index" with scenarios {
  (command, option) = (
    each(
      "count missing db",
      "count missing",
      "blame missing db",
      "examples missing db",
      "upstream missing db",
    ),
    each("--under", "--not-under"),
  )
  with_shop(() => {
    for value in ["", "''", "'web app'", "web,app", "web,", "web!", "'web(db)'", "web,*", "web!*"] {
      expect run_command("{command} {option} {value}").exit_code == 2
    }
  })
}

test "the printed counts are of the occurrences that a walk keeps" (seed: u8) with scenarios {
  (trees, choice) = (model.random_trees(seed, seed), model.each_choice())
  all_chains = model.all_chains(3)
  with_trees(model.written(trees), () => {
    input = all_chains.map(chain => chain.join(" ")).join("\n")
    output = query("count index{choice.written()}", input: input).stdout
    for at, chain in all_chains {
      (found, line) = (model.kept(trees, chain, choice), output.lines()[at])
      failures = if found.is_empty() { "" } else { ", {found.count(one => one.failed)} failed" }
      expect line.contains(": {found.size} found{failures}")
      if at % 8 == 0 {
        expect query("count index {chain.join(" ")}{choice.written()}").stdout == "{line}\n"
      }
    }
  })
}

test "blame and examples, under some services" with scenarios {
  with_trees(ads, () => {
    expect query("blame index db --under ads --min-samples 3") == printed("""
      db (under ads): 4 found, 3 failed (75.00%)

      caller  found  failed     rate
      cart        2       2  100.00%  too few samples (2 trees)
      ads         2       1   50.00%  too few samples (2 trees)

      most failures: cart, with 2 found, 2 failed (100.00%)
      likeliest trouble: none, as no caller with 3 or more samples has a failure

      """)
    expect query("examples index db --under web --under ads -n 9")
      == printed("1: web(ads(cart(db!)) cart(db))\n5: web(ads(db) pay(db!))\n")
  })
}

test "blame's rows, marks and trouble go by the occurrences that a walk keeps" (
  seed: u8,
  back: FewCalls,
  min_samples: FewSamples,
) with scenarios {
  (trees, choice) = (model.random_trees(seed, seed), model.each_choice())
  with_trees(model.written(trees), () => {
    for chain in ["db", "web db"] {
      names = chain.words().map(name => Text(name))
      callers = model.callers(trees, names, back, choice)
      var expected = callers.map(caller => expected_row(caller, min_samples))
      rest = model.kept(trees, names, choice).filter(one => one.callers.size < back)
      if rest.size > 0 { expected.push(unmarked_row("(no caller)", rest)) }

      options = "--back {back} --min-samples {min_samples}{choice.written()}"
      outcome = query("blame index {chain} {options}")
      expect outcome.exit_code == 0 and rows_of(outcome.stdout) == expected
      expect holder_of("likeliest trouble", outcome.stdout)
        == (model.likeliest_trouble(callers, min_samples) else "none")
    }
  })
}

test "only a kept occurrence makes a tree an example, or puts it first" (seed: u8) with scenarios {
  (trees, choice) = (model.random_trees(seed, seed), model.each_choice())
  with_trees(model.written(trees), () => {
    for chain in ["db", "web db"] {
      check_examples(trees, chain.words().map(name => Text(name)), choice)
    }
  })
}

test "upstream" with scenarios {
  with_trees(ads, () => {
    expect run_command("build - -o new", input: ads) == printed("9 trees, 45 calls, 9 services\n")
    expect query("upstream index db --min-samples 3") == printed("""
      db: 19 found, 8 failed (42.11%)

      service  found  failed     rate  elsewhere  excess
      cron         4       4  100.00%     26.67%     2.3  too few samples (1 tree)
      ads          4       3   75.00%     33.33%     1.3
      rank         1       1  100.00%     38.89%     0.6  too few samples (1 tree)
      pay          3       1   33.33%     43.75%    -0.3
      db           1       0    0.00%     44.44%    -0.4  too few samples (1 tree)
      app          6       2   33.33%     46.15%    -0.5
      web          8       2   25.00%     54.55%    -1.4
      cart         9       2   22.22%     60.00%    -1.8

      best lead: ads, with 4 found, 3 failed (75.00%)

      """)
    expect query("upstream index db --not-under cron --min-samples 3 -n 2") == printed("""
      db (not under cron): 15 found, 4 failed (26.67%)

      service  found  failed     rate  elsewhere  excess
      ads          4       3   75.00%      9.09%     1.9
      rank         1       1  100.00%     21.43%     0.7  too few samples (1 tree)
      (5 more)

      best lead: ads, with 4 found, 3 failed (75.00%)

      """)
    expect query("upstream index db --not-under ads --not-under cron --min-samples 3 -n 3")
      == printed("""
        db (not under ads, not under cron): 11 found, 1 failed (9.09%)

        service  found  failed    rate  elsewhere  excess
        pay          3       1  33.33%      0.00%     0.7
        web          6       1  16.67%      0.00%     0.5
        db           1       0   0.00%     10.00%    -0.1  too few samples (1 tree)
        (2 more)

        best lead: none

        """)
  })
}

test "upstream, with no occurrences, no rows or nothing elsewhere" with scenarios {
  heading = "service  found  failed  rate  elsewhere  excess"
  with_trees(ads, () => {
    expect query("upstream index").exit_code == 2
    expect query("upstream index web db") == printed("web db: 0 found\n")
    expect query("upstream index dv")
      == CommandResult { stdout: "dv: 0 found\n", stderr: warnings_of(["dv"]) }
    expect query("upstream index cron db")
      == printed("cron db: 4 found, 4 failed (100.00%)\n\n{heading}\n\nbest lead: none\n")
    expect query("upstream index db -n 0 --min-samples 4").stdout
      .ends_with("\n{heading}\n(8 more)\n\nbest lead: ads, with 4 found, 3 failed (75.00%)\n")
    expect query("upstream index db --under cron --min-samples 0").stdout
      .ends_with("\ncron         4       4  100.00%          -     0.0\n\nbest lead: none\n")
  })
}

test "a lead needs 30 trees and ten services are listed, unless told otherwise" with scenarios {
  others = List.filled_by(11, at => "s{at}(db)\n").join("")
  trees = "a(a(db!) db!)\n".repeat(29) + "b(db!)\n".repeat(30) + others.repeat(30)
  with_trees(trees, () => {
    expect query("upstream index db").stdout
      .ends_with("\n(3 more)\n\nbest lead: b, with 30 found, 30 failed (100.00%)\n")
  })
}

test "upstream's rows, marks and lead go by the occurrences that a walk keeps" (
  seed: u8,
  min_samples: FewSamples,
  limit: FewSamples,
) with scenarios {
  (trees, choice) = (model.random_trees(seed, seed), model.each_choice())
  with_trees(model.written(trees), () => {
    for chain in ["db", "web", "web db", "db db db"] {
      found = model.kept(trees, chain.words().map(name => Text(name)), choice)
      question = "index {chain}{choice.written()}"
      outcome = query("upstream {question} --min-samples {min_samples} -n {limit}")
      expect outcome.exit_code == 0
      expect outcome.stdout.starts_with(query("count {question}").stdout)
      expect rows_of(outcome.stdout)
        == model.by_excess(found).first_items(limit).map(row => expected_row(row, min_samples))
      expect holder_of("best lead", outcome.stdout)
        == (model.best_lead(found, min_samples) else "none")
    }
  })
}

test "a service's row agrees with --under it, and --not-under it has the rest" (seed: u8)
    with scenarios {
  chain = each("db", "web db")
  with_trees(model.written(model.random_trees(seed, seed)), () => {
    rows = rows_of(query("upstream index {chain} --min-samples 0").stdout)
    for name in ["web", "db", "db2"] {
      (found, failed) = found_and_failed("{chain} --under {name}")
      rest = found_and_failed("{chain} --not-under {name}")
      expect (found + rest.0, failed + rest.1) == found_and_failed(chain)
      expect rows.filter(row => row.name == name)
        == List.filled(Int(found > 0), Row { name, found, failed })
    }
  })
}

const families = """
  web(ads-v1(db) cart(db))
  web(ads-v2(cart(db!)) cart(db))
  app(ads-v2(ads-v1(db!)) pay(db))
  app(ads(db!) leads-v1(db))
  web(Ads-v2(db) pay(db!))
  cron(ads-v1(cache) db)
  app(ads-v2(db db!))
  ads-v1

  """

test "count, under a family of services" with scenarios {
  with_trees(families, () => {
    expect run_command("build - -o new", input: families)
      == printed("8 trees, 36 calls, 12 services\n")
    expect query("count index --under 'ads*'", input: "db\ncart db\nads-v1 db\npay db\n")
      == printed("""
        db (under ads*): 6 found, 4 failed (66.67%)
        cart db (under ads*): 1 found, 1 failed (100.00%)
        ads-v1 db (under ads*): 1 found, 1 failed (100.00%)
        pay db (under ads*): 0 found

        """)
    expect query("count index db --not-under ads-v2 --under 'a*' --under 'ads-*'")
      == printed("db (under a*, under ads-*, not under ads-v2): 1 found, 0 failed (0.00%)\n")
    expect query("count index --under '*' --not-under '*-v1'", input: "db\nads-v1\n")
      == CommandResult {
        stdout: """
          db (under *, not under *-v1): 13 found, 5 failed (38.46%)
          ads-v1 (under *, not under *-v1): 3 found, 0 failed (0.00%)

          """,
        stderr: warnings_of(["*-v1"]),
      }
  })
}

test "blame, upstream and examples take a pattern, and still go by services" with scenarios {
  with_trees(families, () => {
    expect query("blame index db --not-under 'ads*' --min-samples 2") == printed("""
      db (not under ads*): 7 found, 1 failed (14.29%)

      caller    found  failed    rate
      pay           2       1  50.00%
      Ads-v2        1       0   0.00%  too few samples (1 tree)
      cart          2       0   0.00%
      cron          1       0   0.00%  too few samples (1 tree)
      leads-v1      1       0   0.00%  too few samples (1 tree)

      most failures: pay, with 2 found, 1 failed (50.00%)
      likeliest trouble: pay, with 2 found, 1 failed (50.00%)

      """)
    expect query("upstream index db --under 'ads-*' --min-samples 2") == printed("""
      db (under ads-*): 5 found, 3 failed (60.00%)

      service  found  failed     rate  elsewhere  excess
      ads-v2       4       3   75.00%      0.00%     0.6
      cart         1       1  100.00%     50.00%     0.4  too few samples (1 tree)
      app          3       2   66.67%     50.00%     0.2
      ads-v1       2       1   50.00%     66.67%    -0.2
      web          2       1   50.00%     66.67%    -0.2

      best lead: none

      """)
    expect query("examples index db --under 'ads*' --not-under ads-v2 -n 9")
      == printed("4: app(ads(db!) leads-v1(db))\n1: web(ads-v1(db) cart(db))\n")
  })
}

fn no_match(pattern: Str) -> Text { "callpath: no tree has a service matching {pattern}\n" }

test "nothing is under a pattern that matches no service, and it gets one warning" with scenarios {
  with_trees(families, () => {
    expect query("count index db --under 'zip*'")
      == CommandResult { stdout: "db (under zip*): 0 found\n", stderr: no_match("zip*") }
    expect query("blame index 'z*' --not-under 'z*' --under z --under 'z*'").stderr
      == warnings_of(["z*", "z"]) + no_match("z*")
    expect query("count index --not-under 'z*'", input: "db\ndv\n") == CommandResult {
      stdout: "db (not under z*): 13 found, 5 failed (38.46%)\ndv (not under z*): 0 found\n",
      stderr: no_match("z*") + warnings_of(["dv"]),
    }
  })
}

test "not even * matches anything in an index of no trees" with scenarios {
  with_trees("", () => {
    expect query("count index --under '*'") == CommandResult { stderr: no_match("*") }
  })
}

test "only a value's last * is a wildcard, and a chain has none" with scenarios {
  (question, found, warning) = each(
    ("db --under 'a*'", 1, hidden("a*")),
    ("db --under 'a**'", 2, ""),
    ("db --under 'a*b'", 1, ""),
    ("db --under '**'", 1, ""),
    ("db --under '*'", 1, hidden("*")),
    ("db --not-under '*'", 7, hidden("*")),
    ("db --under 'é*'", 1, ""),
    ("'a*' db", 1, ""),
    ("'*'", 1, ""),
  )
  with_trees("a(db)\na*(db)\na*b(db)\nab(db)\n*(db)\néa(db)\nèa(db)\ndb\n", () => {
    expect found_and_failed(question) == (found, 0)
    examples = query("examples index {question} -n 9")
    expect examples.stdout.lines().size == found and examples.stderr == warning
  })
}

const endpoints = """
  web(GET/*(db!) GET/a(db))
  web(GET/a(GET/*(db!)) GET/b(db db))
  app(GET/*x(db!) GET/b(cart(db)))
  app(GET/*(cart(db)) db)
  cron
  """

fn hidden(pattern: Str) -> Text {
  "callpath: {pattern} is a service's name, so it isn't taken as a pattern\n"
}

test "a service whose name ends in * is counted alone" with scenarios {
  with_trees("GET/*(db!)\nGET/a(db)\nGET/b(db)\n", () => {
    expect found_and_failed("db --under 'GET/*'") == (1, 1)
    expect found_and_failed("db --not-under 'GET/*'") == (2, 0)
  })
}

test "and every question takes it so, with a warning" with scenarios {
  with_trees(endpoints, () => {
    for (command, stdout) in [
      (
        "count index --under 'GET/*'",
        """
          db (under GET/*): 3 found, 2 failed (66.67%)
          cart db (under GET/*): 1 found, 0 failed (0.00%)
          GET/b db (under GET/*): 0 found

          """,
      ),
      (
        "upstream index db --not-under 'GET/*' --min-samples 2",
        """
          db (not under GET/*): 6 found, 1 failed (16.67%)

          service  found  failed     rate  elsewhere  excess
          GET/*x       1       1  100.00%      0.00%     0.8  too few samples (1 tree)
          app          3       1   33.33%      0.00%     0.5
          GET/a        1       0    0.00%     20.00%    -0.2  too few samples (1 tree)
          cart         1       0    0.00%     20.00%    -0.2  too few samples (1 tree)
          GET/b        3       0    0.00%     33.33%    -0.5
          web          3       0    0.00%     33.33%    -0.5

          best lead: none

          """,
      ),
      (
        "blame index db --under 'GET/*' --min-samples 2",
        """
          db (under GET/*): 3 found, 2 failed (66.67%)

          caller  found  failed     rate
          GET/*       2       2  100.00%
          cart        1       0    0.00%  too few samples (1 tree)

          most failures: GET/*, with 2 found, 2 failed (100.00%)
          likeliest trouble: GET/*, with 2 found, 2 failed (100.00%)

          """,
      ),
      (
        "examples index db --under 'GET/**' --not-under 'GET/*' -n 9",
        "3: app(GET/*x(db!) GET/b(cart(db)))\n",
      ),
    ] {
      expect query(command, input: "db\ncart db\nGET/b db\n")
        == CommandResult { stdout, stderr: hidden("GET/*") }
    }
  })
}

test "that warning comes as an unknown name's does, and only if another service is hidden"
    with scenarios {
  with_trees("*(db)\na*(db)\nab(db)\nc*(db)\n", () => {
    expect query("count index dv --not-under '*' --not-under 'a*' --under 'a*' --under x").stderr
      == warnings_of(["dv"]) + hidden("a*") + warnings_of(["x"]) + hidden("*")
    expect query("count index --under 'a*'", input: "dv\ndb\n").stderr
      == hidden("a*") + warnings_of(["dv"])
    expect query("count index db --under 'c*'")
      == printed("db (under c*): 1 found, 0 failed (0.00%)\n")
  })
}

test "whatever a service is named, its row agrees with --under that name, and with a walk" (
  seed: u8,
  picks: (u8, u8, u8),
) with scenarios {
  values =
    [picks.0, picks.1, picks.2].map(pick => copy model.odd_names[Int(pick) % model.odd_names.size])
  trees = model.renamed(model.random_trees(seed, 40), [values[0], "db", values[1]])
  with_trees(model.written(trees), () => {
    rows = rows_of(query("upstream index db --min-samples 0").stdout)
    for row in rows {
      expect row.mark is none
      expect found_and_failed("db --under='{row.name}'") == (row.found, row.failed)
    }

    for value in values {
      for choice in [model.Choice { under: [value] }, model.Choice { not_under: [value] }] {
        kept = model.kept(trees, ["db"], choice)
        expect found_and_failed("db{choice.written()}")
          == (kept.size, kept.count(one => one.failed))
        check_examples(trees, ["db"], choice)
      }
    }
  })
}

test "under a pattern is all but what's under none of its services, each named" (seed: u8)
    with scenarios {
  chain = each("db", "web db")
  with_trees(model.written(model.random_trees(seed, seed)), () => {
    (found, failed) = found_and_failed("{chain} --under 'db*'")
    rest = found_and_failed("{chain} --not-under db --not-under db2")
    expect (found + rest.0, failed + rest.1) == found_and_failed(chain)
    expect found_and_failed("{chain} --not-under 'db*'") == rest
  })
}

test "trees" with scenarios {
  with_shop(() => {
    expect query("trees index") == printed(shop)
    expect query("trees index 4 2") == printed("cart(db)\napp(cart(db! db))\n")
    expect query("trees index 1 5") == refused("there's no tree 5, as the index has 4")
    expect query("trees index 0") == refused("there's no tree 0, as the index has 4")
  })
}

test "all the trees come back in order, however many there are" with scenarios {
  count = each(0, 1, 1024, 2049)
  text = List.filled_by(count, number => "web(s{number})\n").join("")
  with_trees(text, () => { expect query("trees index") == printed(text) })
}

test "and so do more than a batch of them by number, or from the first format" with scenarios {
  lines = List.filled_by(trees_per_batch + 1, number => "s{number % 7}\n")
  numbers = List.filled_by(lines.size, at => "{lines.size - at}").join(" ")
  with_trees(lines.join(""), () => {
    expect query("trees index {numbers}") == printed(lines.reversed().join(""))
    expect query("trees index") == printed(lines.join(""))
  })
}

test "an index in the first format gives the same answers, and can be built again" with scenarios {
  with_shop(() => {
    for (command, rest) in [
      ("count", "cart db"),
      ("count", "dv"),
      ("count", ""),
      ("blame", "db --back 2"),
      ("examples", "db"),
      ("trees", "3 1"),
      ("trees", ""),
    ] {
      expect query("{command} index {rest}", input: "pay db\ndv\n").exit_code == 0
    }

    expect run_command("build shop -o old").exit_code == 0
    expect read_file_bytes("old") == read_file_bytes("index")
  })
}

test "a bad line stops the build, and the old index stays" with scenarios {
  with_shop(() => {
    before = read_file_bytes("index")
    write_file("bad", "a(b)\n\na(b))\n")
    expect run_command("build bad -o index") == refused("bad:3:5: this ) has no (")
    expect read_file_bytes("index") == before
  })
}

test "an empty feed is refused, and the old index stays" with scenarios {
  with_shop(() => {
    expect run_command("build - -o index", input: "") == refused("-: there are no trees to index")
    expect run_command("trees index") == printed(shop)
  })
}

table BlankLine | text: Str {
  empty         | ""
  separators    | " \t,"
  windows       | "\r"
  marked        | "\u{feff} "
}

test "blank lines change no file, unless there's a tree among them" (
  before: List<BlankLine>,
  after: List<BlankLine>,
  is_piped: Bool,
  replaces: Bool,
) with scenarios {
  (trees, out) = (if is_piped { "-" } else { "day" }, if replaces { "index" } else { "new" })
  (start, end) =
    (before.map(line => "{line.text}\n").join(""), after.map(line => line.text).join("\n"))
  with_shop(() => {
    write_file("day", start + end)
    had = (io.list_names("."), read_file_bytes(out))
    expect run_command("build {trees} -o {out}", input: start + end)
      == refused("{trees}: there are no trees to index")
    expect (io.list_names("."), read_file_bytes(out)) == had

    write_file("day", "{start}a\n{end}")
    expect run_command("build {trees} -o {out}", input: "{start}a\n{end}")
      == printed("1 tree, 1 call, 1 service\n")
  })
}

test "an index of no trees still opens, in either format" with scenarios {
  with_trees("", () => {
    expect run_command("trees index") == printed("")
    expect run_command("blame index db") == CommandResult {
      stdout: "db: 0 found\n",
      stderr: "callpath: no tree has a service named db\n",
    }
  })
}

test "the size of a batch changes neither the trees nor a bad line's number" with scenarios {
  batch_size = each(1, 2, 7, 31, 32, 33, 1000)
  with_shop(() => {
    var file = List<u8>()
    transform.of(input.from_stream(io.reader("shop"), batch_size))
      .write(piece => file.extend(piece))
    expect read_file_bytes("index") == file
    write_file("bad", shop + "\n" + shop + "web(")
    expect input.from_stream(io.reader("bad"), batch_size) fails syntax.BadLine {
      line: 10,
      column: 5,
      ..,
    }
  })
}

// Runs a command, and writes over a file before one of the command's file operations. The test is
// run for each of those.
fn run_while_writing(command: Str, path: Str, contents: [u8]) -> CommandResult {
  operation = each(1..=30)
  _ = tasks.sleep(1s)
  (outcome, write) = sim.pause_at_file_operation(
    operation,
    1m,
    () => run_command(command),
    _ => write_file(path, contents),
  )

  if operation == 30 { expect write is none }
  outcome
}

test "a file that changes during a build is never indexed as a blend" with scenarios {
  // It takes more than one read.
  (earlier, later) = ("web(db)\n".repeat(20_000), "app(db)\n".repeat(20_000))
  with_shop(() => {
    write_file("day", earlier)
    if run_while_writing("build day -o index", "day", later).exit_code == 0 {
      expect run_command("count index web").stdout.cut_text(" found").0 is "web: 0" | "web: 20000"
    }
  })
}

test "however the file changes, a build indexes one version of it, or changes nothing"
    with scenarios {
  // Long names make a few lines take several reads.
  (web, app) = ("web({"x".repeat(50_000)})\n", "app({"x".repeat(50_000)})\n")
  earlier = web.repeat(6)
  later = web.repeat(each(0, 2, 6)) + app.repeat(each(0, 4, 7))

  // A file that's longer by the first read looks just like one that was added to.
  versions = [earlier[..], later[..], later.first_bytes(earlier.size)]
  with_shop(() => {
    before = read_file_bytes("index")
    write_file("day", earlier)
    outcome = run_while_writing("build day -o index", "day", later)
    if outcome.exit_code == 0 {
      expect versions.any(trees => read_file_bytes("index") == samples.file_of(trees, 1 << 20))
    } else {
      expect outcome.exit_code == 1 and read_file_bytes("index") == before

      // A log that's only added to can always be indexed.
      expect not later.starts_with(earlier)
    }
  })
}

test "and a question gets the answer of one version of its index, or none" with scenarios {
  command = each(
    "count index db",
    "blame index db",
    "examples index db",
    "trees index 1",
    "trees index",
    "upstream index db",
    "count index db --not-under db",
  )

  // The two have the same size and layout, so a blend of them would look sound.
  (earlier, later) = (samples.file_of("a(db! db)\nb(db)"), samples.file_of("c(db db!)\nd(db)"))
  with_shop(() => {
    write_file("index", later)
    later_answer = run_command(command)
    write_file("index", earlier)
    answers = [run_command(command), later_answer]
    outcome = run_while_writing(command, "index", later)
    expect answers.has(outcome) or (outcome.exit_code == 1 and outcome.stdout == "")
  })
}

test "a line that's still being written is left out of a build" with scenarios {
  with_shop(() => {
    write_file("log", "checkout(db)\n" + each("checko", "checkout(d"))
    process = start_command("build log -o index")
    _ = tasks.sleep(100ms)
    write_file("log", "checkout(db)\n".repeat(3))
    expect process.wait_for_exit(1m) == 0 and process.stderr() == ""
    expect run_command("trees index") == printed("checkout(db)\n")
  })
}

test "but one that stays as it is is a tree, or a bad line" with scenarios {
  with_shop(() => {
    write_file("log", "web(db)\ncron")
    expect run_command("build log -o index") == printed("2 trees, 3 calls, 3 services\n")
    write_file("log", "web(db)\ncheckout(d")
    expect run_command("build log -o index") == refused("log:2:11: the line ends before its last )")
  })
}

// Cuts can fall in a name, a character, a byte-order mark, a gap or a line's ending.
const log_lines: List<Text> = [
  "web(db! cart(db))\n",
  "cron\n",
  "\u{feff}café! (db, né)\r\n",
  " ,\n",
  "app()\n",
  "db!\n",
]

// The log grows once during the build's reads, and is finished within the second.
test "wherever a growing log is cut, a build has only its whole trees, and all that it had" (
  picks: List<u8>,
  cuts: (u8, u8),
  operation: u8,
) with scenarios {
  lines = (picks + [0]).map(pick => log_lines[pick % 6][..])
  log = lines.join("").into_bytes()
  sizes = [Int(cuts.0) % log.size, Int(cuts.1) % log.size].sorted()
  with_shop(() => check_growing_log(lines, sizes[0], sizes[1], 1 + operation % 16))
}

test "even if it's empty at first" with scenarios {
  with_shop(() => check_growing_log(["web(db)\n", "app(db)\n"], 0, each(2, 10, 13), each(1..=16)))
}

fn check_growing_log(lines: [Str], first_size: Size, next_size: Size, operation: Int) {
  log = lines.join("").into_bytes()
  write_file("log", log[..first_size])
  (outcome, _) = tasks.all(
    () => sim.pause_at_file_operation(
      operation,
      1m,
      () => run_command("build log -o new"),
      _ => write_file("log", log[..next_size]),
    ).0,
    () => {
      _ = tasks.sleep(900ms)
      write_file("log", log)
    },
  )

  had = log[..first_size].count(byte => byte == '\n')
  possible = List.filled_by(lines.size - had + 1, more => lines[..had + more].join(""))
  saved = read_file_bytes("new") else samples.file_of("")
  expect possible.any(trees => saved == samples.file_of(trees))
  expect outcome.stderr is "" | "callpath: log: there are no trees to index\n"
}

test "a log that's written over while a build waits is never cut within a line" with scenarios {
  (earlier, later) = ("web(db)\nchecko", "checkout-v2(db)\ncron(db)\n")

  // A file that's longer by the first read looks just like one that was added to.
  versions = [earlier, later, ""]
  with_shop(() => {
    write_file("log", earlier)

    // By the last of these operations, the build is only looking at the size again and again.
    _ = sim.pause_at_file_operation(
      each(1..=30),
      1m,
      () => run_command("build log -o new"),
      _ => write_file("log", later),
    )

    saved = read_file_bytes("new") else samples.file_of("")
    expect versions.any(trees => saved == samples.file_of(trees))
  })
}

// Goes by the first format's parser, and returns none for a bad line.
fn plain_file_of(line: [u8]) -> List<u8>? {
  in_first_format(line) catch _ { return none }
}

test "a build waits just if more could turn the last line into another tree" with scenarios {
  scraps: List<List<u8>> = [[], ['a'], ['('], [')'], ['!'], [' '], [0xc3], [0]]
  start = concat([each("", "\u{feff}a", "a(b", "a(b(c)"), each(scraps)])
  endings = [[], ['z'], [0xa9], concat(["(z)"])].flat_map(
    more => List.filled_by(6, count => concat([more, ")".repeat(count)]))
  )
  with_shop(() => {
    for scrap in scraps {
      line = start + scrap
      could_go_on = plain_file_of(line) != plain_file_of("") and endings.any(ending => {
        plain_file_of(line + ending) is some(longer) and plain_file_of(line) != longer
      })

      write_file("log", concat(["web(db)\n", line]))
      began = Clock.monotonic()
      outcome = run_command("build log -o index")
      expect (Clock.monotonic() - began).seconds() == Int(could_go_on)
      expect outcome.exit_code == Int(plain_file_of(line) is none)
      if outcome.exit_code == 0 {
        expect read_file_bytes("index") == samples.file_of(concat(["web(db)\n", line]))
      }
    }
  })
}

test "a build never overwrites trees" with scenarios {
  with_shop(() => {
    refusal = refused("shop: this isn't an index, so it won't be replaced")
    for command in ["build shop -o shop", "build other -o shop", "build - -o shop"] {
      expect run_command(command) == refusal
    }

    expect read_file("shop") == shop
  })
}

test "nor trees that are put there while it runs" with scenarios {
  out = each("new", "index")
  with_shop(() => {
    process = start_command("build - -o {out}")
    process.type_text(shop)
    _ = tasks.sleep(1s)
    write_file(out, shop)
    process.close_input()
    expect process.wait_for_exit(1m) == 1
    expect read_file(out) == shop
  })
}

test "only an empty file or one that starts as an index does is replaced" with scenarios {
  (contents, is_replaced) = each(
    ("", true),
    ("\0XBWIDX", true),
    ("\0XBWIDX, and then damage", true),
    ("a", false),
    ("\n", false),
    ("\0XBWID", false),
    ("\0XBWIDY, or some other format", false),
  )

  with_shop(() => {
    write_file("out", contents)
    expect run_command("build shop -o out").exit_code == if is_replaced { 0 } else { 1 }
    expect (read_file("out") == contents) == not is_replaced
  })
}

test "no file of trees starts as an index does" {
  expect samples.trees_of(format.magic + each("", "(a)\n")) fails syntax.BadLine { line: 1, .. }
}

test "a file that isn't a whole index is refused" with scenarios {
  with_shop(() => {
    expect run_command("count shop db") == refused("shop: this isn't an index")
    expect run_command("count nothing db") == refused("\"nothing\": no such file or folder")

    var bytes = read_file_bytes("index") else panic("the build saved it")
    bytes[100] ^= 1
    write_file("index", bytes)
    expect run_command("count index db")
      == refused("index: the index is damaged: its checksum is wrong")
  })
}

test "an index that's written over after its check gives no answer" with scenarios {
  with_shop(() => {
    (index, chain) = (Index(io.open("index")), chains.parse("db"))
    expect questions.tally(index, chain).count == 6

    _ = tasks.sleep(1s)
    io.open_to_write("index").write_at(8, [0])
    expect questions.tally(index, chain) fails io.Error { reason: :changed, .. }
  })
}

test "nor does any other question, even if the bytes that it reads are the same" with scenarios {
  with_shop(() => {
    (index, chain) = (Index(io.open("index")), chains.parse("db"))
    write_file("chains", "db\n")
    _ = tasks.sleep(1s)
    io.open_to_write("index").write_at(0, [0])
    expect questions.breakdown(index, chain, 1, 30, 10) fails io.Error { reason: :changed, .. }
    expect examples.show(index, chain, 1, none, _ => {}) fails io.Error { reason: :changed, .. }

    expect questions.leads_for(index, chain, 30, 10) fails io.Error { reason: :changed, .. }
    expect index.sieve_for(index.filter_for(FilterOptions { under: ["web"] })) fails io.Error {
      reason: :changed,
      ..,
    }

    expect rebuilding.lines(index, [0]) fails io.Error { reason: :changed, .. }
    expect rebuilding.print_all(index, _ => {}) fails io.Error { reason: :changed, .. }
    expect count_stream.answer_each_line(
      index,
      io.reader("chains"),
      Filter {},
      (_, _) => {},
    ) fails io.Error { reason: :changed, .. }
  })
}

test "no command prints anything from a damaged index" with scenarios {
  command = each(
    "count bad db",
    "count bad",
    "blame bad db",
    "examples bad db",
    "trees bad 1",
    "trees bad",
    "upstream bad db",
  )
  with_shop(() => {
    file = samples.file_of(shop)
    var damaged: List<List<u8>> = [[], file[..8].list(), file[..file.size - 1].list(), file + file]

    // The second of these makes it claim to be in the first format.
    for (at, flips) in [
      (0, u8(1)),
      (7, 3),
      (7, 1),
      (8, 1),
      (file.size - 21, 1),
      (file.size - 1, 128),
    ] {
      damaged.push(file)
      damaged[damaged.size - 1][at] ^= u8(flips)
    }

    for bytes in damaged {
      write_file("bad", bytes)
      outcome = run_command(command, input: "db\n")
      expect outcome.exit_code == 1 and outcome.stdout == ""
    }
  })
}

test "whatever fails in a build, the index is the old one or the new one" with scenarios {
  with_shop(() => check_all_or_nothing("build other -o index", reads: ["count index cart db"]))
}

test "two commands at once act as if one ran after the other" with scenarios {
  commands = ["build other -o index", "build shop -o index", "count index cart db"]
  (first, second) = (each(commands), each(commands))
  with_shop(() => check_concurrent(first, second))
}

test "a reader that goes away ends the tool with 141" with scenarios {
  with_shop(() => {
    process = start_command("count index db")
    process.close_output()
    expect process.wait_for_exit(1m) == 141
  })
}

test "but not a build, whose index has been saved by then" with scenarios {
  with_shop(() => {
    process = start_command("build other -o index")
    process.close_output()
    expect process.wait_for_exit(1m) == 0
    expect run_command("trees index") == printed("cart(db!)\n")
  })
}

test "trees come back tidy, in the order and as often as they're asked for" with scenarios {
  web = "web(auth cart(db! db))\n"
  with_trees(untidy, () => {
    expect query("trees index 4 1 3 1") == printed("café!(db)\n{web}-x(cart(db) pay)\n{web}")
    expect query("trees index 1 5") == refused("there's no tree 5, as the index has 4")
  })
}

test "count finds overlapping chains and odd names, and only direct calls in order" with scenarios {
  with_trees(untidy, () => {
    input = "a a\nweb db\ndb cart\n\ncafé db\ncart,db\npay(db)\ndb\n"
    expect query("count index", input: input) == CommandResult {
      ..refused("line 7: a chain is just services' names, with spaces between them"),
      stdout: """
        a a: 2 found, 1 failed (50.00%)
        web db: 0 found
        db cart: 0 found
        café db: 1 found, 0 failed (0.00%)
        cart db: 3 found, 1 failed (33.33%)

        """,
    }
  })
}

test "count skips a form feed among white space, but not beside a comma or a name" with scenarios {
  refusal = refused("line 2: a chain is just services' names, with spaces between them")
  with_trees(shop, () => {
    expect query("count index", input: " \u{c}\t\n,\u{c}\n") == refusal
    expect query("count index", input: "\u{c}\ndb\u{c}\n") == refusal
  })
}

test "an option's value can begin with a dash, after =" with scenarios {
  with_trees(untidy, () => {
    expect query("count index cart db --under=-x")
      == printed("cart db (under -x): 1 found, 0 failed (0.00%)\n")
  })
}

test "a failure above the chain doesn't put an example first" with scenarios {
  with_trees(untidy, () => {
    expect query("examples index db --not-under web -n 9")
      == printed("3: -x(cart(db) pay)\n4: café!(db)\n")
  })
}

test "refused builds leave the index and the file of trees as they were" with scenarios {
  with_shop(() => {
    write_file("day", untidy)
    write_file("bad", "a(b)\n\né(b))\n")
    expect run_command("build day -o index") == printed("4 trees, 14 calls, 8 services\n")
    before = read_file_bytes("index")
    expect run_command("build bad -o index") == refused("bad:3:6: this ) has no (")
    expect run_command("build - -o day", input: "web(db)\n")
      == refused("day: this isn't an index, so it won't be replaced")
    expect read_file_bytes("index") == before and read_file_bytes("day") == untidy.bytes.list()
  })
}
