// A build moves every call twice, and keeps them in blocks of one size, so that each step's output
// goes into the memory that its input has freed.

pub const block_bytes = 4096

// Returns the last block, after adding one if that has no room for `size` more bytes.
pub inline fn with_room(edit blocks: List<List<u8>>, size: Size) -> edit List<u8> {
  if blocks.is_empty() or blocks[blocks.size - 1].size + size > block_bytes {
    var block = List<u8>()
    block.reserve_exact(max(size, block_bytes))
    blocks.push(block)
  }

  blocks[blocks.size - 1]
}

// Every block but the last is full, so a byte's block follows from its offset.
pub fn extend(edit blocks: List<List<u8>>, bytes: [u8]) {
  var rest = bytes
  while not rest.is_empty() {
    edit block = with_room(edit blocks, 1)
    count = min(block_bytes - block.size, rest.size)
    block.extend(rest[..count])
    rest = rest[count..]
  }
}
