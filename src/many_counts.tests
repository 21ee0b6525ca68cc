import ./model
import ./fixtures { indexed, plain_index_of }

fn check_summary(tally: Tally) {
  var out = List<u8>()
  add_summary(tally, edit out)
  expect out.utf8() == ": {reports.summary(tally)}\n"
}

test "a summary is the plain one" (failures: u32, successes: u32) {
  check_summary(Tally { count: Int(failures) + successes, failures })
}

test "a summary is the plain one where a rate is halfway between two hundredths" {
  count = each(0, 7, 32, 4000)
  for failures in 0..=count { check_summary(Tally { count, failures }) }
}

fn check_against_plain(trees: Str, lines: Str) {
  (index, plain) = (indexed(trees), plain_index_of(trees))
  var searcher = index.searcher()
  expect Directory(index.catalog.graph).answer(lines, edit searcher)
    == answer_plainly(lines, Filter {}, chain => {
      unknown = chain.names.first_where(name => plain.label_of(name) is none).map(name => copy name)
      (plain.tally(plain.find_named(chain)), unknown)
    })
}

const scraps: List<Text> = [
  "web ",
  "db ",
  "db2,",
  "db\n",
  "web\n",
  "db2\r\n",
  "db",
  "\t",
  "\n",
  "\u{c}",
  "!",
]

test "any lines are answered as the plain index would" (
  steps: List<model.Step>,
  choices: List<u8>,
) {
  lines =
    choices.map(choice => scraps[Int(choice) % if choice < 200 { 6 } else { scraps.size }][..])
  check_against_plain(model.written(model.grow(steps)), lines.join(""))
}

test "many chains in large forests are answered as the plain index would" {
  trees = fixtures.each_large_forest()
  index = indexed(trees)
  lines = index.chains(5).map(chain => index.named(chain).written())
  check_against_plain(trees, lines.join("\n"))
}
