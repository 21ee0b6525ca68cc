// An index with this many pairs wouldn't fit in memory, so its last caller's group is made by hand.
test "the tokens of the last pairs allowed don't wrap around" {
  callee_count = each(u32(1), 31, 32)
  limits = Limits {}
  group_rows = [u8(rows.of(0, 0)), u8(rows.of(callee_count - 1, rows.last | rows.failed))]
  tables = Tables { rows: concat([group_rows, [u8(0); 16]]), callees: [], places: [], limits }
  var stage = Stage { first: 0, depth_count: 1, cursors: [Cursor(0, 1, 0, 0)] }
  var batches = [
    Batch {
      tokens: List.filled(each(0, 64), 0),  // With room to spare, it takes the short way.
      depth_starts: [0],
      groups: [Group { run: 0, base: limits.base_after(limits.pairs - callee_count) }],
    },
  ]

  stage.advance(edit batches, tables)
  expect batches[0].tokens[..2].map(token => (Int(token) / 8, Int(token) % 8))
    == [(limits.pairs - callee_count, 0), (limits.pairs - 1, rows.last | rows.failed)]
}
