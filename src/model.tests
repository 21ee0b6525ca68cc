// A slow and obvious model of the spec, on ordinary trees. It calls none of the program's code.
import random

pub data Tree { name: Text, failed: Bool, calls: List<Tree> }

// With so few names, chains repeat and overlap. One name is the start of another.
pub table Service | word: Str {
  web             | "web"
  db              | "db"
  db2             | "db2"
}

// A generated call, which closes some of the open calls and goes under the next. If that closes
// them all, it starts a new tree.
pub data Step { service: Service, failed: Bool, closes: Closes }
pub type Closes = Int where 0 <= it <= 3

pub fn grow(steps: [Step]) -> List<Tree> {
  var trees = List<Tree>(), open = 0
  for step in steps {
    open = max(open - step.closes, 0)
    add_at_depth(edit trees, open, Tree { name: step.service.word, failed: step.failed, calls: [] })
    open += 1
  }

  trees
}

fn add_at_depth(edit trees: List<Tree>, depth: Int, take call: Tree) {
  last = trees.size - 1
  if depth == 0 { trees.push(call) } else { add_at_depth(edit trees[last].calls, depth - 1, call) }
}

// More and deeper trees than generated lists give.
pub fn random_trees(seed: Int, call_count: Size) -> List<Tree> {
  var rng = random.new(seed)
  grow(List.filled_by(call_count, _ => Step {
    service: Service.all[rng.below(3)],
    failed: rng.below(4) == 0,
    closes: [0, 0, 0, 1, 1, 2, 2, 3][rng.below(8)],
  }))
}

// Names that could be taken for patterns, options or each other.
pub const odd_names: List<Text> = [
  "*", "**", "a", "a*", "a**", "a*b", "é*", "-*", "--", "--help", "a=*",
]

// Gives each of the three services the name that's at its position.
pub fn renamed(trees: [Tree], names: [Text]) -> List<Tree> {
  trees.map(tree => {
    service = Service.from_name(tree.name) else panic("generated trees have no others")
    Tree { name: names[Int(service)], failed: tree.failed, calls: renamed(tree.calls, names) }
  })
}

pub fn Tree.written(self) -> Text {
  calls = @calls.map(call => call.written()).join(" ")
  mark = if @failed { "!" } else { "" }
  if calls.is_empty() { "{@name}{mark}" } else { "{@name}{mark}({calls})" }
}

pub fn Tree.call_count(self) -> Int { 1 + @calls.sum(call => call.call_count()) }

pub fn written(trees: [Tree]) -> Text { trees.map(tree => tree.written() + "\n").join("") }

// Every chain of up to `longest` services.
pub fn all_chains(longest: Int) -> List<List<Text>> {
  if longest == 0 { return [] }
  var chains: List<List<Text>> = Service.all.map(service => [Text(service.word)])
  for chain in all_chains(longest - 1) {
    for service in Service.all { chains.push(chain + [Text(service.word)]) }
  }

  chains
}

// A place where a chain ends. `callers` are those above its first service, from the root down.
pub data Occurrence { tree: Size, callers: List<Text>, failed: Bool }

pub fn occurrences(trees: [Tree], chain: [Text]) -> List<Occurrence> {
  var found = List<Occurrence>()
  for number, tree in trees { walk(tree, number, [], chain, edit found) }
  found
}

pub fn tree_count(found: [Occurrence]) -> Size { Set.of(found.map(one => one.tree)).size }

fn walk(call: Tree, tree: Size, above: List<Text>, chain: [Text], edit found: List<Occurrence>) {
  path = above + [call.name]
  if path.ends_with(chain) {
    found.push(Occurrence {
      tree,
      callers: copy path[..path.size - chain.size],
      failed: call.failed,
    })
  }

  for child in call.calls { walk(child, tree, path, chain, edit found) }
}

pub data Caller { name: Text, found: Size, failed: Size, trees: Size }

// Returns the services that are `back` calls above the chain, by most failures and then by name.
pub fn callers(
  trees: [Tree],
  chain: [Text],
  back: Int,
  choice: Choice = Choice {},
) -> List<Caller> {
  var all = List<Caller>()
  called = kept(trees, chain, choice).filter(one => one.callers.size >= back)
  for name, under in called.group_by(one => copy one.callers[one.callers.size - back]) {
    failed = under.count(one => one.failed)
    all.push(Caller { name, found: under.size, failed, trees: tree_count(under) })
  }

  all.sorted_by(caller => (-caller.failed, caller.name[..]))
}

pub fn likeliest_trouble(all: [Caller], min_samples: Int) -> Text? {
  suspects = all.filter(caller => caller.trees >= min_samples and caller.failed > 0)
  suspects
    .first_where(one => suspects.all(other => one.failed * other.found >= other.failed * one.found))
    .map(caller => copy caller.name)
}

// The options that choose which occurrences are kept.
pub data Choice { under: List<Text> = [], not_under: List<Text> = [] }

pub fn Choice.written(self) -> Text {
  @under.map(value => option("under", value)).join("")
    + @not_under.map(value => option("not-under", value)).join("")
}

fn option(name: Str, value: Str) -> Text {
  " --{name}{if value.starts_with("-") { "=" } else { " " }}'{value}'"
}

// Most longer lists of options would keep nothing.
pub fn each_choice() -> Choice {
  each(
    Choice {},
    Choice { under: ["web"] },
    Choice { not_under: ["db"] },
    Choice { under: ["db2", "db"] },
    Choice { not_under: ["web", "db2"] },
    Choice { under: ["db"], not_under: ["db2"] },
    Choice { under: ["db*"] },
    Choice { not_under: ["d*", "b*"] },
    Choice { under: ["*", "d*", "web"], not_under: ["db2*"] },
  )
}

pub fn kept(trees: [Tree], chain: [Text], choice: Choice) -> List<Occurrence> {
  names = Set.of(names_in(trees))
  occurrences(trees, chain).filter(one => {
    choice.under.all(value => one.is_under(value, names))
      and not choice.not_under.any(value => one.is_under(value, names))
  })
}

pub fn names_in(trees: [Tree]) -> List<Text> {
  trees.flat_map(tree => names_in(tree.calls) + [tree.name])
}

fn Occurrence.is_under(self, value: Str, names: Set<Text>) -> Bool {
  if names.has(value) or not value.ends_with("*") { return @callers.has(value) }
  @callers.any(name => name.bytes.first_items(value.size - 1) == value.bytes[..value.size - 1])
}

// Returns each service that any of these occurrences is under, by name.
pub fn services_above(found: [Occurrence]) -> List<Caller> {
  Set.of(found.flat_map(one => one.callers)).keys().sorted().map(name => {
    under = found.filter(one => one.callers.has(name))
    Caller {
      name,
      found: under.size,
      failed: under.count(one => one.failed),
      trees: tree_count(under),
    }
  })
}

// Returns a service's excess, times the number of occurrences.
fn excess(service: Caller, found: [Occurrence]) -> Int {
  service.failed * found.size - service.found * found.count(one => one.failed)
}

pub fn by_excess(found: [Occurrence]) -> List<Caller> {
  services_above(found).sorted_by(service => -excess(service, found))
}

pub fn best_lead(found: [Occurrence], min_samples: Int) -> Text? {
  for service in by_excess(found) {
    others = found.filter(one => not one.callers.has(service.name))
    if service.trees >= min_samples
        and excess(service, found) >= found.size
        and service.failed * others.size >= 2 * others.count(one => one.failed) * service.found {
      return service.name
    }
  }

  none
}
