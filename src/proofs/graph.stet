// The facts behind a counting sort. `keys` has each edge's caller, or each one's callee.
part of graph

// How many of the first few keys are this one.
spec fn seen(keys: [u32], count: Int, key: Int) -> Int {
  decreases count
  claim result >= 0

  if 0 < count <= keys.size { seen(keys, count - 1, key) + Int(keys[count - 1] == key) } else { 0 }
}

// How many of them are less.
spec fn lower(keys: [u32], count: Int, key: Int) -> Int {
  decreases count
  claim 0 <= result <= max(count, 0) and (key > 0 or result == 0)

  if 0 < count <= keys.size { lower(keys, count - 1, key) + Int(keys[count - 1] < key) } else { 0 }
}

spec fn starts_by(starts: [Size], keys: [u32], key_count: Int) -> Bool {
  starts.size == key_count + 1
    and (every key in keys { key < key_count })
    and every key, start in starts { start == lower(keys, keys.size, key) }
}

spec fn is_placed(places: [u32], keys: [u32]) -> Bool {
  places.size == keys.size and every at, place in places { place == seen(keys, at, keys[at]) }
}

// Where the sort puts an edge.
spec fn slot_of(keys: [u32], at: Int) -> Int {
  key = keys.get(at) else 0
  lower(keys, keys.size, key) + seen(keys, at, key)
}

spec fn is_dealt(sorted: [u32], keys: [u32], count: Int) -> Bool {
  sorted.size == keys.size
    and every at in 0..count { sorted.get(slot_of(keys, at)) is some(found) and found == at }
}

proof fn lower_grows(keys: [u32], count: Int, key: Int, higher: Int) {
  require key < higher
  decreases count
  claim lower(keys, count, key) + seen(keys, count, key)
    == lower(keys, count, key + 1)
    <= lower(keys, count, higher)

  if count > 0 { lower_grows(keys, count - 1, key, higher) }
}

proof fn seen_grows(keys: [u32], count: Int, key: Int) {
  require count <= keys.size
  decreases count
  claim every at in 0..count {
    keys[at] != key or seen(keys, at, key) < seen(keys, count, key)
  }

  claim every place in 0..seen(keys, count, key) {
    any at in 0..count { keys[at] == key and seen(keys, at, key) == place }
  }

  if count > 0 { seen_grows(keys, count - 1, key) }
}

proof fn sums_are_starts(sizes: [Size], keys: [u32], last: Int) {
  require 0 <= last < sizes.size, every key, size in sizes { size == seen(keys, keys.size, key) }
  decreases last
  claim every key in 0..last + 1 { sizes[..key].sum() == lower(keys, keys.size, key) }

  if last > 0 {
    sums_are_starts(sizes, keys, last - 1)
    lower_grows(keys, keys.size, last - 1, last)
  }
}

proof fn slot_is_new(keys: [u32], at: Int) {
  require 0 <= at < keys.size
  claim every earlier in 0..at { slot_of(keys, earlier) != slot_of(keys, at) } by {
    (low, high) = (min(keys[earlier], keys[at]), max(keys[earlier], keys[at]))
    seen_grows(keys, keys.size, low)
    if low < high { lower_grows(keys, keys.size, low, high) }
  }
}

// One key's stretch has all of its edges and no others, in their order.
proof fn dealt_in_order(sorted: [u32], keys: [u32], key: Int) {
  spec (start, end) = (lower(keys, keys.size, key), lower(keys, keys.size, key + 1))

  require is_dealt(sorted, keys, keys.size)

  claim every at in 0..keys.size {
    keys[at] != key
      or start + seen(keys, at, key) < end and sorted[start + seen(keys, at, key)] == at
  }

  claim every slot in start..end {
    sorted[slot] < keys.size
      and keys[sorted[slot]] == key
      and seen(keys, sorted[slot], key) == slot - start
  }

  claim every later in start..end {
    every earlier in start..later { sorted[earlier] < sorted[later] }
  }

  seen_grows(keys, keys.size, key)
  prove every slot in start..end {
    sorted[slot] < keys.size
      and keys[sorted[slot]] == key
      and seen(keys, sorted[slot], key) == slot - start
  } by {
    prove any at in 0..keys.size { keys[at] == key and seen(keys, at, key) == slot - start }
  }
}

proof fn sorted_keys_split(keys: [u32], count: Int, key: Int) {
  require count <= keys.size,
    every later in 0..keys.size {
      every earlier in 0..later { keys[earlier] <= keys[later] }
    }

  decreases count
  claim every at in 0..count { (at < lower(keys, count, key)) == (keys[at] < key) }

  if count > 0 { sorted_keys_split(keys, count - 1, key) }
}
