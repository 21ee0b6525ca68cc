// Deals the calls out into *buckets* that share no path, so that each can be sorted by itself, on
// any core and within its cache.
//
// The *trunk* is the few paths that have a large share of all the calls under them. A subtree that
// branches off it goes, whole, to a bucket that's chosen by where it does so. A survey picks the
// trunk, and a poor one only costs time.
import parallel
import ../rows
import ./blocks { with_room }
import ./tape

// A path, as the number of a shorter one and a tape's place. Path 0 is the one to start from.
pub data Step { above: u32 = 0, place: u32 = 0 }

// Subtrees that hang from one of the trunk's paths. Each root is marked as a last call.
pub data Bucket { path: u32, tapes: List<List<u8>> }

pub data Dealt {
  trunk: List<Step>,
  // for each of those paths, tapes of just the calls that it made
  trunk_calls: List<List<List<u8>>>,
  buckets: List<Bucket>,
}

// Each of the trunk's paths has this many *forks*, and a call takes the one that its place gives. A
// fork has a bucket, and may let one place carry on along the trunk instead.
const forks_per_path = 64
const most_trunk_depth = 16
const surveyed_tapes = 128
const surveyed_bytes = 256
const most_hands = 12

type Trunk { steps: List<Step>, forks: List<u32> }

// A path is in the trunk if it seems to have one in `shares` of the calls.
pub fn deal(take tapes: List<List<u8>>, shares: Size) -> Dealt {
  trunk = choose_trunk(survey(tapes), shares)
  hand_count = min(tapes.size, most_hands)
  bounds = List.filled_by(hand_count + 1, hand => hand * tapes.size / max(hand_count, 1))
  hands = parallel.map_parts(edit tapes, bounds, (_, edit some_tapes) => {
    var hand = trunk.empty_hand()
    for edit calls in some_tapes { trunk.deal(calls.take(), edit hand) }
    hand
  })

  var all = trunk.empty_hand()
  for hand in take hands {
    Hand { trunk_calls, subtrees } = take hand
    for path, blocks in take trunk_calls { all.trunk_calls[path].append(blocks) }
    for fork, blocks in take subtrees { all.subtrees[fork].append(blocks) }
  }

  var buckets = List<Bucket>()
  for fork, edit blocks in all.subtrees {
    if not blocks.is_empty() {
      buckets.push(Bucket { path: u32(fork / forks_per_path), tapes: blocks.take() })
    }
  }

  Dealt { trunk: trunk.steps, trunk_calls: take all.trunk_calls, buckets }
}

// Counts the first calls of some tapes by path. A path's number is one more than its position.
fn survey(tapes: [List<u8>]) -> Map<Step, Size> {
  var counts = Map<Step, Size>()
  for some_tapes in tapes.chunks(tapes.size / surveyed_tapes + 1) {
    calls = some_tapes[0]
    var open = List<u32>(), at: Size = 0
    while at < min(calls.size, surveyed_bytes) {
      above = open.pop() else 0
      (place, byte) = tape.next(calls, edit at)
      position = counts.position_or_insert(Step { above, place: u32(place) }, 0)
      counts.value_at(position) += 1
      if byte & rows.last == 0 { open.push(above) }
      if byte & rows.inner != 0 { open.push(u32(position + 1)) }
    }
  }

  counts
}

fn choose_trunk(counts: Map<Step, Size>, shares: Size) -> Trunk {
  var calls_under = List<Size>.filled(counts.size + 1, 0)
  for at in reverse 0..counts.size {
    calls_under[counts.key_at(at).above] += counts.value_at(at) + calls_under[at + 1]
  }

  var trunk = Trunk { steps: [Step {}], forks: List.filled(forks_per_path, 0) }
  var numbers = Map.of_pairs([(u32(0), u32(0))]), depths: List<Int> = [0]
  for at in 0..counts.size {
    if calls_under[at + 1] * shares < calls_under[0] { continue }
    above = numbers.get(counts.key_at(at).above) else continue
    step = Step { ..counts.key_at(at), above }
    if trunk.forks[step.fork()] != 0 or depths[above] == most_trunk_depth { continue }
    trunk.forks[step.fork()] = u32(trunk.steps.size)
    numbers[u32(at + 1)] = u32(trunk.steps.size)
    depths.push(depths[above] + 1)
    trunk.steps.push(step)
    trunk.forks.grow_by(forks_per_path, 0)
  }

  trunk
}

fn Step.fork(self) -> Size { Int(@above) * forks_per_path + @place % forks_per_path }

// Some tapes' share of the calls of each of the trunk's paths, and of each fork's bucket.
type Hand { trunk_calls: List<List<List<u8>>>, subtrees: List<List<List<u8>>> }

fn Trunk.empty_hand(self) -> Hand {
  Hand { trunk_calls: List.filled(@steps.size, []), subtrees: List.filled(@forks.size, []) }
}

simd fn Trunk.deal(self, take calls: List<u8>, edit hand: Hand) {
  var open = [u32(0); most_trunk_depth + 1], depth = 0, at: Size = 0
  while at < calls.size {
    start = at
    (place, byte) = tape.next(calls, edit at)
    step = Step { above: open[depth], place: u32(place) }
    edit own = with_room(edit hand.trunk_calls[step.above], at - start)
    if at > start + 1 { own.extend(calls[start..at - 1]) }
    own.push(byte)

    depth = max(depth - (byte & rows.last), 0)
    if byte & rows.inner == 0 { continue }
    onward = @forks[step.fork()]
    if onward != 0 and @steps[onward] == step {
      depth += 1
      open[depth] = onward
    } else {
      below = at
      at = tape.end_of_calls(calls, below)
      edit block = with_room(edit hand.subtrees[step.fork()], at - start)
      block.extend(calls[start..at])
      block[block.size - (at - below) - 1] = byte | rows.last
    }
  }
}
