// Where an index's bytes come from. One question reads a few blocks of the file, and a great many
// have it all in memory.
import io
import ../format { Unreadable }

pub trait Source {
  // Whether everything that has been read so far agrees with these bytes. A proof can't know that a
  // file stays as it is, so each claim about what's read has this as its condition.
  spec holds(self, file: [u8]) -> Bool

  spec has_loaded(self, at: Int, size: Int) -> Bool

  // The offsets come from the file itself, so one that's outside it is a failure and not a bug.
  load(edit self, at: Int, size: Size) fails Unreadable | io.Error
    claim if succeeds { @has_loaded(at, size) }
    claim every file: List<u8> {
      if @holds(file) { (old self).holds(file) }
    }

  // Returns the bytes that were just loaded.
  loaded(self, at: Int, size: Size) -> [u8]
    claim every file: List<u8> {
      if @holds(file) and @has_loaded(at, size) {
        result.size == size and appears_at(file, result, at)
      }
    }

  // These are for fetching ahead, and may do nothing.
  word_at_hand(self, at: Int) -> u64?
  prefetch(self, at: Int)
}

pub inline fn Source.view<T: Owned>(edit self, at: Int, size: Size, look: fn([u8]) -> T) -> T {
  @load(at, size)
  look(@loaded(at, size))
}

pub data InMemory { bytes: [u8] }

pub InMemory is Source {
  spec fn holds(self, file: [u8]) -> Bool { file == @bytes }

  spec fn has_loaded(self, _at: Int, _size: Int) -> Bool { true }

  inline fn load(edit self, at: Int, size: Size) fails Unreadable {
    if not (0 <= at <= @bytes.size - size) { fail Unreadable.inconsistent }
  }

  inline fn loaded(self, at: Int, size: Size) -> [u8] { @bytes[at..at + size] }

  inline fn word_at_hand(self, at: Int) -> u64? { @bytes.le64(at) }

  inline fn prefetch(self, at: Int) { @bytes.prefetch(at) }
}

const block_bytes = 4096

// It runs on into the next block for as far as a view has needed.
type Block { start: Int = -1, bytes: List<u8> = [] }

// No block is stale, or kept under another's offset.
pub type OnDisk {
  file: read io.File,
  size: Size,
  blocks: List<Block>,
  pub readonly evictions: Size = 0,  // how often a block has had to make room for another
  reads: ProofOnly<List<Block>> = proof_only([]),
}
  claim every block in @blocks { block.start == -1 or @reads.has(block) }

// It keeps about `block_count` of the blocks that it has read.
pub fn OnDisk.new(file: io.File, size: Size, block_count: Int) -> OnDisk {
  slot_bits = u64(min(block_count, size / block_bytes)).bit_width()
  OnDisk { file, size, blocks: List.filled(1 << slot_bits, Block {}) }
}

pub OnDisk is Source {
  spec fn holds(self, file: [u8]) -> Bool {
    file.size == @size and every block in @reads { appears_at(file, block.bytes, block.start) }
  }

  spec fn has_loaded(self, at: Int, size: Int) -> Bool {
    0 <= at <= @size
      and @blocks.get(@slot_for(at)) is some(block)
      and block.start == at - at % block_bytes
      and at + size <= block.start + block.bytes.size
  }

  inline fn load(edit self, at: Int, size: Size) {
    if not (0 <= at <= @size - size) { fail Unreadable.inconsistent }
    offset = at % block_bytes
    edit block = @blocks[@slot_for(at)]
    if block.start != at - offset or block.bytes.size < offset + size {
      @evictions += Int(block.start != -1)
      block.load(
        @file,
        at - offset,
        max(offset + size, min(block_bytes + 16, @size - (at - offset))),
      )

      @reads = proof_only(@reads + [block])
    }
  }

  inline fn loaded(self, at: Int, size: Size) -> [u8] {
    @blocks[@slot_for(at)].bytes[at % block_bytes..][..size]
  }

  inline fn word_at_hand(self, _at: Int) -> u64? { none }

  inline fn prefetch(self, _at: Int) {}
}

inline fn OnDisk.slot_for(self, at: Int) -> Int { (at / block_bytes) & (@blocks.size - 1) }

fn Block.load(edit self, file: io.File, start: Size, size: Size) {
  claim if fails { @start == -1 } else { @start == start and @bytes.size == size }
  claim every contents: List<u8> {
    if succeeds and size > 0 and io.holds(file.name, contents) {
      appears_at(contents, @bytes, start)
    }
  }

  @start = -1
  @bytes.truncate(size)
  @bytes.grow_to(size, 0)
  fill(file, start, edit @bytes)
  @start = start
}

pub fn fill(file: io.File, at: Size, edit buffer: [u8]) {
  if file.read_at(at, edit buffer) < buffer.size { fail Unreadable.wrong_size }
}
