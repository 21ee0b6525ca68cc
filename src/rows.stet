// A *row* is one call, as its caller sees it. It has three flags, and above them its label, which
// is its *place* among the services that this caller ever calls. Most services call only a few
// others, so a row nearly always fits in a byte.

pub const last = 1   // It's the last call that its caller made. Every root is a last call.
pub const inner = 2  // It made calls of its own.
pub const failed = 4
pub const flag_bits = 3
pub const flags = last | inner | failed

pub fn of(place: u32, call_flags: u8) -> u64 { (u64(place) << flag_bits) | call_flags }

// The number of a made-up service that calls every root. Real ones are numbered from 1.
pub const top: u32 = 0

// Two services, of which the first has directly called the second.
pub data Edge { caller: u32, callee: u32 }

// How many bits it takes to tell this many places apart.
pub fn place_bits(callee_count: Size) -> Size { u64(max(callee_count - 1, 0)).bit_width() }

// How many bytes each of a service's rows takes in memory, lowest first.
pub fn width(callee_count: Size) -> Size { (flag_bits + place_bits(callee_count)).ceil_div(8) }

expect [0, 1, 32, 33, 8192, 8193].map(count => width(count)) == [1, 1, 1, 2, 2, 3]
