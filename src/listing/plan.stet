// Sets up the stages, with every cursor at the start of its run.
import ../format { Unreadable }
import ../index/catalog { Catalog }
import ../index/search { Searcher }
import ../index/source { Source }
import ../span { Span, sizes_to_starts }
import ./stages { Cursor, Stage }

// `places` has each run's place, if any run is wide. `numbers` has the stages' number for each of
// the index's runs.
pub data Plan { stages: List<Stage>, places: List<u32>, numbers: List<u32> }

// A stage takes more depths until it has one in this many of the rows.
const shares = 8
const runs_per_read = 4096

// `shelf_starts` has where each service's rows are once they're unpacked.
pub fn of<S: Source>(edit searcher: Searcher<S>, shelf_starts: [Size]) -> Plan {
  catalog = searcher.catalog
  Links { above, below } = links(edit searcher)
  depths = depths_of(above)
  depth_count = Int(depths.max() else panic("the roots have a run")) + 1
  var firsts = List<Size>.filled(depth_count + 1, 0), row_counts = List.filled(depth_count, 0)
  each_run(edit searcher, (_, run, rows) => {
    firsts[depths[run]] += 1
    row_counts[depths[run]] += rows.size()
  })

  sizes_to_starts(edit firsts)
  var stages = List<Stage>(), stage_of = List<Size>(), start = 0, stage_rows = 0
  for depth, row_count in row_counts {
    stage_of.push(stages.size)
    stage_rows += row_count
    if stage_rows < catalog.call_count() / shares and depth + 1 < depth_count { continue }
    cursors = List.filled(firsts[depth + 1] - firsts[start], Cursor {})
    stages.push(Stage { first: u32(firsts[start]), depth_count: depth + 1 - start, cursors })
    (start, stage_rows) = (depth + 1, 0)
  }

  // Each run takes a span of the next depth's numbers for the runs below it. It hands those out
  // from the end, to the runs in reverse, and so is left with the first.
  var first_below = List.filled(above.size, u32(0))
  for service, shelf in catalog.shelves {
    runs = catalog.runs_of(u32(service))
    for run in runs.start..runs.end {
      edit end = firsts[Int(depths[run]) + 1]
      end += if shelf.layout.row_width() == 1 { below[run].count_ones() } else { Int(below[run]) }
      first_below[run] = u32(end)
    }
  }

  var numbers = above
  for run in reverse 1..numbers.size {
    edit next = first_below[numbers[run]]
    next -= 1
    numbers[run] = next
  }

  each_run(edit searcher, (service, run, rows) => {
    edit stage = stages[stage_of[depths[run]]]
    width = catalog.shelves[service].layout.row_width()
    stage.cursors[numbers[run] - stage.first] =
      Cursor(shelf_starts[service] + rows.start * width, width, first_below[run], below[run])
  })

  Plan { stages, places: places_by_number(numbers, catalog), numbers }
}

// By run: the run above it, and its cursor's `places`.
type Links { above: List<u32>, below: List<u32> }

fn links<S: Source>(edit searcher: Searcher<S>) -> Links {
  catalog = searcher.catalog
  if u32.of(catalog.run_count()) is none { fail Unreadable.inconsistent }
  var above = List.filled(catalog.run_count(), u32(0)), below = List.filled(above.size, u32(0))
  for edge, place in catalog.graph.places {
    mark = if catalog.shelf_of(u32(edge)).layout.row_width() == 1 { u32(1) << place } else { 1 }
    var allowed = catalog.runs_of(catalog.graph.edges[edge].caller)
    for runs in catalog.runs_below(u32(edge)).pieces(runs_per_read) {
      for at, run in catalog.columns.run_above.get_all(runs, edit searcher.source) {
        if not (allowed.start <= run < allowed.end) { fail Unreadable.inconsistent }
        allowed.start = run + 1
        above[runs.start + at] = u32(run)
        below[run] += mark
      }
    }
  }

  Links { above, below }
}

fn depths_of(above: [u32]) -> List<u32> {
  var depths = List.filled(above.size, u32(0))
  for start in 1..above.size {
    var run = Int(above[start]), unknown = 1
    while run != 0 and depths[run] == 0 {
      // Only in a forged index can a run be its own ancestor.
      if unknown == above.size { fail Unreadable.inconsistent }
      (run, unknown) = (above[run], unknown + 1)
    }

    known = Int(depths[run])
    run = start
    for depth in reverse known + 1..=known + unknown {
      depths[run] = u32(depth)
      run = above[run]
    }
  }

  depths
}

// Passes each run's service, its number and its rows within the shelf.
inline fn each_run<S: Source>(edit searcher: Searcher<S>, visit: fn(Size, Size, Span)) {
  catalog = searcher.catalog
  for service, shelf in catalog.shelves {
    for runs in catalog.runs_of(u32(service)).pieces(runs_per_read) {
      starts =
        catalog.columns.run_start.get_all(Span { ..runs, end: runs.end + 1 }, edit searcher.source)
      for at in 0..runs.size() {
        (start, end) = (starts[at] - shelf.rows.start, starts[at + 1] - shelf.rows.start)
        if not (0 <= start <= end <= shelf.rows.size()) { fail Unreadable.inconsistent }
        visit(service, runs.start + at, Span { start, end })
      }
    }
  }
}

fn places_by_number(numbers: [u32], catalog: Catalog) -> List<u32> {
  if catalog.shelves.all(shelf => shelf.layout.row_width() == 1) { return [] }
  var places = List.filled(numbers.size, u32(0))
  for edge, place in catalog.graph.places {
    runs = catalog.runs_below(u32(edge))
    for number in numbers[runs.start..runs.end] { places[number] = place }
  }

  places
}
