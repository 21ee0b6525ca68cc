// Finds the rows of an edge's failures. Each is stored as its row within a page, and the subtotal
// that counts it says which page.
part of search

inline fn add_page_start(edit failed: [Size], page: Size, shelf: Shelf) {
  if page >= shelf.pages.size() { fail Unreadable.inconsistent }
  for edit row in failed { row += page * page_rows }
}

// A few failures may be many pages apart, so this searches for each one's subtotal.
fn Searcher.failed_rows<S: Source>(edit self, edge: u32, failures: Span) -> List<Size> {
  (columns, subtotals) = (@catalog.columns, @catalog.subtotals_of(edge))
  var failed = columns.failed_row.get_all(failures, edit @source), done = 0
  while done < failed.size {
    (subtotal, _) = @locate(columns.failures_before, subtotals, failures.start + done)
    end = min(columns.failures_before.get(subtotal + 1, edit @source) - failures.start, failed.size)
    if end <= done { fail Unreadable.inconsistent }
    page = columns.subtotal_page.get(subtotal, edit @source)
    add_page_start(edit failed[done..end], page, @catalog.shelf_of(edge))
    done = end
  }

  failed
}

// For them all, it's quicker to read every subtotal.
pub fn Searcher.all_failed_rows<S: Source>(edit self, edge: u32) -> List<Size> {
  (columns, subtotals) = (@catalog.columns, @catalog.subtotals_of(edge))
  totals =
    columns.failures_before.get_all(Span { ..subtotals, end: subtotals.end + 1 }, edit @source)
  if not totals.is_sorted() { fail Unreadable.inconsistent }

  failures = Span { start: totals[0], end: totals[subtotals.size()] }
  var failed = columns.failed_row.get_all(failures, edit @source)
  for at, page in columns.subtotal_page.get_all(subtotals, edit @source) {
    (start, end) = (totals[at] - failures.start, totals[at + 1] - failures.start)
    add_page_start(edit failed[start..end], page, @catalog.shelf_of(edge))
  }

  failed
}
