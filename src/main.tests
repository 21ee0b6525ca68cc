// What the tests in end_to_end/ share. They run the real main on a simulated machine.
import sim
import tasks
import server/scenarios { CommandResult, run_command, write_file }
import ./model
import ./fixtures
import ./v1/index_file

pub const shop = """
  web(auth cart(db!) pay(db))
  app(cart(db! db))
  web(cart(cache db))
  cart(db)

  """

pub const ads = """
  web(ads(cart(db!)) cart(db))
  app(ads(rank(cart(db!))) pay(db))
  app(ads(ads(db!)) cart(db))
  web(ads(cache) cart(db db))
  web(ads(db) pay(db!))
  cron(db! db! db! db!)
  app(cart(db) pay(db))
  web(cart(db(db)))
  db

  """

// It has a byte-order mark, CR LF, blank lines, odd spacing and odd names.
pub const untidy =
  "\u{feff}web( auth, cart(db!,db) )\r\n\n , \na(a(a!))\n-x(cart(db) pay())\ncafé!(db)\n"

pub type FewCalls = Int where 1 <= it <= 3

pub type FewSamples = Int where 0 <= it <= 4

// Runs a test's commands on a machine that has the trees in `shop`, their index in `index`, and the
// same in the first format in `old`.
pub fn with_shop(scene: fn()) {
  scenarios.run(main, autostart: false, files: [("shop", shop), ("other", "cart(db!)\n")], () => {
    expect run_command("build shop -o index") == printed("4 trees, 16 calls, 7 services\n")
    write_file("old", in_first_format(shop))
    scene()
  })
}

// Like `with_shop`, but both indexes are of these trees.
pub fn with_trees(trees: Str, scene: fn()) {
  with_shop(() => {
    // `build` won't make an index of no trees, but one that an earlier version made has to open.
    if trees.is_empty() {
      write_file("index", fixtures.file_of(trees))
    } else {
      expect run_command("build - -o index", input: trees).exit_code == 0
    }

    write_file("old", in_first_format(trees))
    scene()
  })
}

pub fn in_first_format(trees: [u8]) -> List<u8> {
  var file = List<u8>()
  index_file.write(fixtures.plain_index_of(trees), piece => file.extend(piece))
  file
}

// Runs a command on `index`, and checks that it does just the same on `old`.
pub fn query(command: Str, input: Str = "") -> CommandResult {
  (verb, some(rest)) = command.cut_text(" index") else panic("a question is put to `index`")
  outcome = run_command(command, input: input)
  expect run_command("{verb} old{rest}", input: input) == outcome
  outcome
}

pub fn printed(stdout: Str) -> CommandResult { CommandResult { stdout } }

pub fn refused(message: Str) -> CommandResult {
  CommandResult { exit_code: 1, stderr: "callpath: {message}\n" }
}

pub fn warnings_of(names: [Str]) -> Text {
  names.map(name => "callpath: no tree has a service named {name}\n").join("")
}

pub fn found_and_failed(question: Str) -> (Int, Int) {
  numbers = query("count index {question}").stdout.words().filter_map(word => word.to_int())
  (numbers[0], numbers.get(1) else 0)
}

pub fn check_examples(trees: [model.Tree], chain: [Text], choice: model.Choice) {
  var failing = "", others = ""
  kept = model.kept(trees, chain, choice)
  for number, tree in trees {
    found = kept.filter(one => one.tree == number)
    edit lines = if found.any(one => one.failed) { failing } else { others }
    if not found.is_empty() { lines.add("{number + 1}: {tree.written()}\n") }
  }

  outcome = query("examples index {chain.join(" ")} -n {trees.size}{choice.written()}")
  expect outcome.exit_code == 0 and outcome.stdout == failing + others
}

// A row of `blame`'s or `upstream`'s table. `mark` is what follows "too few samples".
pub data Row { name: Text, found: Int, failed: Int, mark: Text? = none }

pub fn rows_of(report: Str) -> List<Row> {
  report.lines().filter(line => line.contains("%") and not line.ends_with("%)")).map(line => {
    (name, some(rest)) = line.cut_text("  ") else panic("two spaces end a cell")
    numbers = rest.words().filter_map(word => word.to_int())
    mark = rest.cut_text("  too few samples ").1.map(trees => Text(trees))
    Row { name, found: numbers[0], failed: numbers[1], mark }
  })
}

pub fn expected_row(caller: model.Caller, min_samples: Int) -> Row {
  trees = if caller.trees == 1 { "(1 tree)" } else { "({caller.trees} trees)" }
  mark: Text? = if caller.trees < min_samples { trees } else { none }
  Row { name: caller.name, found: caller.found, failed: caller.failed, mark }
}

// Returns the service that a report gives a title, such as "best lead", or else "none".
pub fn holder_of(title: Str, report: Str) -> Text {
  (report.cut_text("{title}: ").1 else "none").trim().cut(',').0
}

pub const endpoints = """
  web(GET/*(db!) GET/a(db))
  web(GET/a(GET/*(db!)) GET/b(db db))
  app(GET/*x(db!) GET/b(cart(db)))
  app(GET/*(cart(db)) db)
  cron
  """

// Runs a command, and writes over a file before one of the command's file operations. The test is
// run for each of those.
pub fn run_while_writing(command: Str, path: Str, contents: [u8]) -> CommandResult {
  operation = each(1..=30)
  _ = tasks.sleep(1s)
  (outcome, write) = sim.pause_at_file_operation(
    operation,
    1m,
    () => run_command(command),
    _ => write_file(path, contents),
  )

  if operation == 30 { expect write is none }
  outcome
}
