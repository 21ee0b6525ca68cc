// Prints a made-up fleet's request trees, or chains to ask about them, for bench/load.sh.
import cli
import io
import random { Rng }

const tier_sizes = [8, 24, 48, 80, 100, 100, 80, 60]
const teams: List<Text> = ["auth", "cart", "search", "billing", "geo", "inventory", "mail", "media"]
const roles: List<Text> = ["api", "db", "cache", "svc", "queue"]
const calls_per_tree = 75.0
const repeat_chance = 0.08

// Prints trees or chains from a fleet of 500 services in eight tiers.
data Options {
  output: Output,
  count: Size,
  skips: Size = 20,  // the percentage of usual calls that may skip tiers. Fewer give more paths
}

type Output = trees | chains | questions

Options is cli.Cli { output as "--print" }

type UsualCall { callee: Size, weight: F64 }
type Service { name: Text, calls: List<UsualCall> }

// A usual call's chance of being made is its weight times `eagerness`.
type Fleet { services: List<Service>, eagerness: F64 }

// The first few services of a tier take most of its traffic.
fn pick(tier: Size, edit rng: Rng) -> Size {
  rank = F64(tier_sizes[tier] + 1).pow(rng.float()).to_int_clamped(1, tier_sizes[tier])
  tier_sizes[..tier].sum() + rank - 1
}

fn usual_calls(tier: Size, rank: Size, skips: Size, edit rng: Rng) -> List<UsualCall> {
  tiers_below = tier_sizes.size - 1 - tier
  if tiers_below == 0 { return [] }

  // Every service has a caller in the tier above.
  var callees = List<Size>()
  for below in rank..tier_sizes[tier + 1] by tier_sizes[tier] {
    callees.push(tier_sizes[..tier + 1].sum() + below)
  }

  wanted = 4 + rng.below(11)
  while callees.size < wanted {
    skipped = if rng.below(100) < skips { rng.below(tiers_below) } else { 0 }
    callees.push_unique(pick(tier + 1 + skipped, edit rng))
  }

  callees.map(callee => UsualCall { callee, weight: 0.1 + 0.9 * rng.float() })
}

fn Fleet.new(skips: Size) -> Fleet {
  var rng = random.new(1), fleet = Fleet { services: [], eagerness: 0.0 }
  for tier, size in tier_sizes {
    for rank in 0..size {
      name = "{teams[rng.below(teams.size)]}-{roles[rng.below(roles.size)]}{fleet.services.size}"
      fleet.services.push(Service { name, calls: usual_calls(tier, rank, skips, edit rng) })
    }
  }

  while fleet.mean_tree_size() < calls_per_tree { fleet.eagerness += 0.0005 }
  fleet
}

fn Fleet.mean_tree_size(self) -> F64 {
  var sizes = List.filled(@services.size, 1.0), rng = random.new(2)
  for at, service in reverse @services {
    for call in service.calls {
      sizes[at] += min(call.weight * @eagerness, 1.0) * (1.0 + repeat_chance) * sizes[call.callee]
    }
  }

  List.filled_by(1000, _ => sizes[pick(0, edit rng)]).sum() / 1000.0
}

fn Fleet.write_tree(self, service: Size, edit rng: Rng, edit out: Text) {
  out.add(@services[service].name)
  if rng.below(200) == 0 { out.push('!') }
  var has_called = false
  for call in @services[service].calls {
    if rng.float() >= call.weight * @eagerness { continue }
    for _ in 0..1 + Int(rng.float() < repeat_chance) {
      out.add(if has_called { " " } else { "(" })
      has_called = true
      @write_tree(call.callee, edit rng, edit out)
    }
  }

  if has_called { out.push(')') }
}

// Follows usual calls from a busy service or from any, until it has a chain that's long enough.
fn Fleet.chain(self, length: Size, is_busy: Bool, edit rng: Rng) -> Text {
  loop {
    var at = if is_busy { pick(rng.below(8), edit rng) } else { rng.below(@services.size) }
    var names: List<Str> = [@services[at].name]
    while names.size < length and rng.choice(@services[at].calls) is some(call) {
      at = call.callee
      names.push(@services[at].name)
    }

    if names.size == length { return names.join(" ") }
  }
}

fn main() -> u8 {
  options = cli.read<Options>("fleet") catch e { return cli.report(e) }
  fleet = Fleet(options.skips)
  var rng = random.new(3), line = ""
  io.with_stdout(
    add => for number in 0..options.count {
      line.clear()
      match options.output {
        :trees => fleet.write_tree(pick(0, edit rng), edit rng, edit line)
        :chains => line.add(fleet.chain(2 + rng.below(5), number % 2 == 0, edit rng))
        :questions => line.add(fleet.chain(1 + number / 2 % 4, number % 2 == 0, edit rng))
      }

      line.push('\n')
      add(line)
    }
  )

  0
}
