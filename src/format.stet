// What every version of the index file has in common.

// No file of trees can begin with a zero byte.
pub const magic = "\0XBWIDX"

pub table Unreadable | message: Str {
  not_an_index       | "this isn't an index"
  other_version      | "this index is in another version's format, so build it again"
  wrong_size         | "the index is damaged: its size isn't the one that its header gives"
  bad_checksum       | "the index is damaged: its checksum is wrong"
  inconsistent       | "the index is damaged: its parts don't fit together"
}

// No list can be longer than this, so neither can anything that an index counts.
pub const most_items = 1 << 48
