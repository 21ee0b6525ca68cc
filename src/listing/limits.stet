// A listing keeps its numbers in 32 bits, so it refuses an index that needs more. `trees` then
// reports that, and `examples` climbs instead. Rebuilding trees by their numbers has neither limit.
import ../rows

// A batch's positions go as far as one past its end, as the speller reads ahead.
const most_batch_calls = (1 << 32) - 2

// A token has its flags, and above them the number of a pair of caller and callee.
const most_pairs = (1 << (32 - rows.flag_bits)) - 1

// Only tests lower them.
pub data Limits { batch_calls: Size = most_batch_calls, pairs: Size = most_pairs }
  where batch_calls <= most_batch_calls and pairs <= most_pairs

pub table TooLarge | message: Str {
  batch            | "some trees have too many calls to print them all at once, so give their numbers"
  pairs            | "there are too many pairs of caller and callee to print every tree, so give their numbers"
}

// Returns the position that's this many calls into a batch.
pub inline fn Limits.position_after(self, call_count: Size) -> u32 {
  claim never panics
  claim fails == (call_count > @batch_calls)
  claim if succeeds { result == call_count and result + 1 <= u32.max_value() }

  if call_count > @batch_calls { fail TooLarge.batch }
  u32(call_count)
}

// Returns the base of a caller whose callees come after this many pairs. The tokens of those pairs
// are all below it, so they fit too.
pub fn Limits.base_after(self, pair_count: Size) -> u32 {
  claim never panics
  claim fails == (pair_count > @pairs)
  claim if succeeds { result == pair_count << rows.flag_bits }

  if pair_count > @pairs { fail TooLarge.pairs }
  u32(pair_count << rows.flag_bits)
}
