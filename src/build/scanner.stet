// The parser's fast path. A *token* is a name with all the punctuation that follows it, and the
// same few thousand come up again and again. Short passes find the tokens, look each up among
// those met before, and link them into trees. No branch in them depends on the shape of a tree.
//
// It reports no errors. It only gives up, and leaves those lines to `add_plainly`.
part of parser

import masks

// The scanner may read this many bytes past the end of its lines.
pub const padding = 64

// A longer line is left to the plain parser, which needs no scratch space for each byte. So is a
// deeper tree.
const most_scanned_bytes = 1 << 20
const most_scanned_depth = 255

const delimiters = ascii_set(" \t\r\n,()!")
const blanks = ascii_set(" \t\r\n,")

type Token {
  service: u16 = 0,
  descent: i16 = 0,  // how much deeper the next call is
  flags: u8 = 0,
  to_sibling: u8 = 0,  // `rows.last` if the next call comes after another by the same caller
  ends_tree: Bool = false,
}

// A token's bytes, padded with zeros, which no token ends with. A longer token is all zeros, and
// isn't remembered.
const spelling_bytes = 32
type Spelling = [u8; spelling_bytes]
type Known { spelling: Spelling = [' '; spelling_bytes], token: Token = Token {} }

const slot_bits = 16
const most_known = 1 << (slot_bits - 1)

// A service's first callees, by place. `top` fills the rest.
type Callees = [u16; tape.short_places]

type Scanner {
  // An open-addressed table of positions in `known`, whose first item matches nothing.
  slots: List<u16> = List.filled(1 << slot_bits, 0),
  known: List<Known> = [Known {}],
  callees: List<Callees> = [],

  // These have an item for each token in the lines.
  starts: List<u32> = [],
  spellings: List<Spelling> = [],
  guesses: List<u16> = [],
  tokens: List<Token> = [],
  calls: List<u8> = [],
}

// A call whose place wasn't in `callees`, so that it only has its flags so far.
type Unplaced { call: Size, edge: Edge }

// Adds the lines, or else returns false and adds no call.
fn Parser.scan(edit self, padded: [u8]) -> Bool {
  size = padded.size - padding
  if size > most_scanned_bytes { return false }
  @scanner.starts.grow_to(size / 2 + padding, 0)
  (count, line_count) = find_starts(padded, edit @scanner.starts)
  if padded[..size].skip(0, blanks) != @scanner.starts[0] { return false }

  @scanner.spellings.grow_to(count, [0; spelling_bytes])
  @scanner.guesses.grow_to(count, 0)
  @scanner.guess(padded, count)
  @scanner.tokens.grow_to(count, Token {})
  var done = @scanner.look_up(0, count)
  while done < count {
    (start, end) = (@scanner.starts[done], @scanner.starts[done + 1])
    token = @read_token(padded[start..end]) else return false
    @scanner.remember(@scanner.spellings[done], token)
    @scanner.tokens[done] = token
    done = @scanner.look_up(done + 1, count)
  }

  @scanner.calls.grow_to(count, 0)
  var unplaced = List<Unplaced>()
  if not link(
    @scanner.tokens[..count],
    @scanner.callees,
    edit @scanner.calls[..count],
    edit unplaced,
  ) {
    return false
  }

  @add_calls(count, unplaced)
  @parsed.line_count += line_count
  true
}

// Writes where each token starts, and then where the lines end. Counts the tokens and the lines.
simd fn find_starts(padded: [u8], edit starts: [u32]) -> (Size, Size) {
  require padding <= padded.size <= most_scanned_bytes + padding
  spec end = padded.size - padding
  claim result.0 == names_before(padded, end) and starts[result.0] == end
  claim every at in 0..end {
    not starts_name(padded, at)
      or starts.get(names_before(padded, at)) is some(start) and start == at
  }

  claim result.1 == padded[..end].count_of('\n')

  size = padded.size - padding
  var count: Size = 0, line_count: Size = 0, in_name = u64(0)
  for block in 0..size.ceil_div(64) {
    spec done = min(64 * block, size)

    invariant count == names_before(padded, done) and line_count == padded[..done].count_of('\n')
    invariant done == size or in_name == Int(is_in_name(padded, done - 1))
    invariant every earlier in 0..done {
      number = names_before(padded, earlier)
      not starts_name(padded, earlier)
        or number < count and starts.get(number) is some(start) and start == earlier
    }

    at = 64 * block
    (letters, line_feeds) = letters_and_line_feeds(padded[at..at + 64], min(size - at, 64))
    initials = letters & ~((letters <<% 1) | in_name)

    prove low_bits(initials, min(size - at, 64)) == initials
    proof block_is_counted(padded, at, initials, line_feeds, min(size - at, 64))
    prove every earlier in at..min(at + 64, size) {
      starts_name(padded, earlier) == has_bit(initials, earlier - at)
        and names_before(padded, earlier) == count + low_bits(initials, earlier - at).count_ones()
    }

    list_ones(initials, at, count, edit starts)
    line_count += line_feeds.count_ones()
    in_name = letters >> 63
    count += initials.count_ones()
  }

  starts[count] = u32(size)
  (count, line_count)
}

spec fn is_in_name(text: [u8], at: Int) -> Bool {
  text.get(at) is some(byte) and not delimiters.has(byte)
}

spec fn starts_name(text: [u8], at: Int) -> Bool {
  is_in_name(text, at) and not is_in_name(text, at - 1)
}

spec fn names_before(text: [u8], end: Int) -> Int {
  decreases end

  if end <= 0 {
    0
  } else {
    names_before(text, end - 1) + Int(starts_name(text, end - 1))
  }
}

// Each mask has a bit for each of the block's first `size` bytes.
inline fn letters_and_line_feeds(block: [u8], size: Int) -> (u64, u64) {
  proved require block.size == 64 and 0 < size <= 64
  claim every k in 0..64 {
    has_bit(result.0, k) == (k < size and not delimiters.has(block[k]))
  }

  claim every k in 0..64 { has_bit(result.1, k) == (k < size and block[k] == '\n') }
  claim low_bits(result.0, size) == result.0 and low_bits(result.1, size) == result.1

  inside = ~u64(0) >> (64 - size)
  letters = ~masks.bitmask_x64(k => is_delimiter(block[k]))
  (letters & inside, masks.bitmask_x64(k => block[k] == '\n') & inside)
}

// Writes `at` plus the position of each of the word's ones, from `listed[first]` on.
inline fn list_ones(word: u64, at: Size, first: Size, edit listed: [u32]) {
  claim every earlier in 0..first { listed.get(earlier) == (old listed).get(earlier) }
  claim are_listed(listed, first, word.count_ones(), at, word, 0)

  // Writing a fixed number, of which the spare ones are overwritten, saves a branch on each.
  var left = word, to = first
  loop {
    invariant to >= first and are_listed(listed, first, to - first, at, word, left)
    invariant every earlier in 0..first { listed.get(earlier) == (old listed).get(earlier) }

    edit next = listed[to..to + 7]
    for k in 0..7 {
      invariant are_listed(listed, first, to - first + k, at, word, left)
      invariant every earlier in 0..first { listed.get(earlier) == (old listed).get(earlier) }

      proof ones.ranks_without_first(left)
      next[k] = u32(at + masks.first_set_bit(left))
      left = masks.clear_first_set_bit(left)
    }

    to += 7
    if to >= first + word.count_ones() { break }
  }

  proof ones.ranks_are_lower(word, 64)
}

// Apart from a tab, no two delimiters have the same low four bits.
inline fn is_delimiter(byte: u8) -> Bool {
  claim result == delimiters.has(byte)

  by_low_bits: [u8; 16] = [' ', '!', 0, 0, 0, 0, 0, 0, '(', ')', '\n', 0, ',', '\r', 0, 0]
  (by_low_bits[Int(byte & 15)] == byte) | (byte == '\t')
}

// Writes each token's spelling, and what's in its first slot. Checking those guesses in a pass of
// its own lets more tokens wait for the cache at once.
simd fn Scanner.guess(edit self, text: [u8], count: Size) {
  (slots, starts) = (@slots[..1 << slot_bits], @starts[..count + 1])
  edit spellings = @spellings[..count]
  for at, edit guess in @guesses[..count] {
    size = starts[at + 1] - starts[at]
    spelling = spelling_of(text, starts[at], if size <= spelling_bytes { size } else { 0 })
    spellings[at] = spelling
    guess = slots[first_slot(spelling)]
  }
}

// Fills in `tokens` from `first` on, and returns the position of one that isn't known, or `count`.
simd fn Scanner.look_up(edit self, first: Size, count: Size) -> Size {
  // However the hashes collide, a token is only taken for one with the very same spelling.
  claim every at in first..result {
    @spellings.get(at) is some(spelling)
      and @tokens.get(at) is some(token)
      and @known.has(Known { spelling, token })
  }

  (guesses, known, spellings) = (@guesses[..count], @known[..], @spellings[..count])
  edit tokens = @tokens[..count]
  for at in first..count {
    var found = guesses[at]
    if not known[found].is_spelled(spellings[at]) {
      var slot = first_slot(spellings[at])
      while not known[@slots[slot]].is_spelled(spellings[at]) {
        if @slots[slot] == 0 { return at }
        slot +%= 1
      }

      found = @slots[slot]
    }

    tokens[at] = known[found].token
  }

  count
}

inline fn Known.is_spelled(self, spelling: Spelling) -> Bool {
  claim result == (@spelling == spelling)

  masks.bitmask_x32(k => @spelling[k] == spelling[k]) == ~u32(0)
}

const ones_then_zeros: List<u8> =
  List.filled(spelling_bytes, u8(255)) + List.filled(spelling_bytes, u8(0))

inline fn spelling_of(text: [u8], start: Size, size: Size) -> Spelling {
  require size <= spelling_bytes
  claim every k in 0..spelling_bytes {
    result[k] == if k < size { text[start + k] } else { 0 }
  }

  (bytes, mask) = (text[start..start + spelling_bytes], ones_then_zeros[spelling_bytes - size..])
  var spelling: Spelling = [0; spelling_bytes]
  for k in 0..spelling_bytes { spelling[k] = bytes[k] & mask[k] }
  spelling
}

inline fn first_slot(spelling: Spelling) -> u16 {
  var folded = [u8(0); 16]
  for k in 0..16 { folded[k] = spelling[k] +% spelling[k + 16] }
  hash =
    folded.load_le64(0) *% 0xa076_1d64_78bd_642f +% folded.load_le64(8) *% 0xe703_7ed1_a0b4_28db
  u16(hash >> (64 - slot_bits))
}

fn Scanner.remember(edit self, spelling: Spelling, token: Token) {
  if spelling[0] == 0 or @known.size == most_known { return }
  var slot = first_slot(spelling)
  while @slots[slot] != 0 { slot +%= 1 }
  @slots[slot] = u16(@known.size)
  @known.push(Known { spelling, token })
}

// Returns none if these bytes can't come before a name at any depth, or need the plain parser.
fn Parser.read_token(edit self, bytes: [u8]) -> Token? {
  if bytes.starts_with(byte_order_mark) { return none }
  var end = bytes.find_in_or_end(delimiters)
  var token = Token { service: try u16.of(try @service_named(bytes[..end])), flags: rows.last }
  @scanner.callees.grow_to(Int(token.service) + 1, [0; tape.short_places])
  if bytes[end] == '!' {
    token.flags |= rows.failed
    end += 1
  }

  var at = bytes.skip(end, separators)
  if bytes.get(at) == '(' {
    token.descent = 1
    at = bytes.skip(at + 1, separators)
    if at == bytes.size { return Token { ..token, flags: token.flags | rows.inner } }
  }

  while bytes.get(at) == ')' {
    token.descent = try token.descent.checked_sub(1)
    end = at + 1
    at = bytes.skip(end, separators)
  }

  if at == bytes.size and at > end { return Token { ..token, to_sibling: rows.last } }
  if bytes.get(at) != '\n' or bytes.skip(at, blanks) < bytes.size { return none }
  Token { ..token, ends_tree: true }
}

// One depth of the tree that's being read, with the position of its latest call.
type Level { caller: u32 = top, latest: u32 = 0 }

// Writes each token's byte of the tape. Returns false unless they make one tree on each line.
simd fn link(
  tokens: [Token],
  callees: [Callees],
  edit calls: [u8],
  edit unplaced: List<Unplaced>,
) -> Bool {
  require calls.size == tokens.size <= most_scanned_bytes

  var levels = [Level {}; most_scanned_depth + 2], depth = 0
  for call, token in tokens {
    caller = levels[depth].caller
    usual = callees[caller]
    matches = masks.bitmask_x16(k => usual[k] == token.service)
    if matches != 0 {
      calls[call] = (u8(matches.trailing_zeros()) << rows.flag_bits) | token.flags
    } else {
      calls[call] = token.flags
      unplaced.push(Unplaced { call, edge: Edge { caller, callee: token.service } })
    }

    levels[depth].latest = u32(call)
    levels[depth + 1].caller = token.service
    depth += token.descent
    if not (0 <= depth <= most_scanned_depth) or (depth == 0) != token.ends_tree { return false }
    calls[levels[depth].latest] ^= token.to_sibling
  }

  true
}

fn Parser.add_calls(edit self, count: Size, unplaced: [Unplaced]) {
  var added = 0
  for Unplaced { call, edge } in unplaced {
    place = @place_of(edge)
    if place < tape.short_places { @scanner.callees[edge.caller][place] = u16(edge.callee) }
    @calls.extend(@scanner.calls[added..call])
    tape.write(place, @scanner.calls[call], edit @calls)
    added = call + 1
  }

  @calls.extend(@scanner.calls[added..count])
}
