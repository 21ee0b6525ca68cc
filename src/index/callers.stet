// Splits a chain's occurrences by an earlier caller.
//
// The calls in a run all have the same callers, and runs with the same nearest callers are side by
// side. So this climbs from the runs, and only counts rows where the caller changes.
import ../format { Unreadable }
import ../paths
import ../rows { top }
import ../shares { Share, Split }
import ../span { Span }
import ./catalog { Catalog }
import ./search { Calls, Searcher }
import ./source { Source }

// Cuts the calls into jobs for `split`, which each have about this many runs, or else many edges.
pub fn jobs_for(found: [Calls], runs_per_job: Size) -> List<List<Calls>> {
  var jobs = List<List<Calls>>(), room = 0
  for calls in found {
    for runs in calls.runs.pieces(runs_per_job) {
      if room <= 0 {
        jobs.push([])
        room = runs_per_job
      }

      jobs[jobs.size - 1].push(Calls { ..calls, runs })
      room -= runs.size()
    }
  }

  jobs
}

// How to find a run's *ancestor*, which is the run that's some steps above it: by taking those
// steps, or in a list of every run's.
pub type Ancestry = climb(steps: Int) | listed(List<Size>)

// Neighboring runs have their nearest ancestors close together, so these steps are always cheap.
const near_steps = 3

// A further step may have to read the file, which costs as much as listing about this many runs.
const runs_per_step = 8

// Chooses the cheaper way, so that no distance takes much longer than a few passes over the runs.
pub fn ancestry_for<S: Source>(edit searcher: Searcher<S>, found: [Calls], steps: Int) -> Ancestry {
  climbers = max(found.sum(calls => calls.runs.size()), 1)
  if steps <= max(near_steps, searcher.catalog.run_count() / runs_per_step / climbers) {
    :climb(steps)
  } else {
    :listed(every_ancestor(edit searcher, steps))
  }
}

fn every_ancestor<S: Source>(edit searcher: Searcher<S>, steps: Int) -> List<Size> {
  column = searcher.catalog.columns.run_above
  above = column.get_all(Span { start: 0, end: column.size }, edit searcher.source)
  if above.any(run => run >= above.size) { fail Unreadable.inconsistent }
  paths.every_ancestor(above, steps)
}

// Splits the calls by the service whose shelf has their run's ancestor. That's `top` for those
// that are too near a root.
pub fn split<S: Source>(
  edit searcher: Searcher<S>,
  job: [Calls],
  ancestry: Ancestry,
) -> Map<u32, Share> {
  var by_caller = Map<u32, Share>()
  for calls in job {
    callers = runs_to_climb(edit searcher, calls).flat_map(runs => match ancestry {
      :climb(steps) => callers_above(edit searcher, runs, steps)
      :listed(ancestors) => by_service(runs, ancestors[runs.start..runs.end], searcher.catalog)
    })

    for at, stretch in searcher.stretches_of(callers.map(((_, runs)) => Calls { ..calls, runs })) {
      if stretch.nodes.size() == 0 { continue }
      by_caller.get_or_insert(callers[at].0, Share {}).add(stretch.tally(), [stretch.nodes])
    }
  }

  by_caller
}

// Puts together what `split` gave for each job.
pub fn merge(take parts: List<Map<u32, Share>>, catalog: Catalog) -> Split {
  var totals = Map<u32, Share>()
  for part in take parts {
    for service, share in part {
      totals.get_or_insert(service, Share {}).add(share.tally, share.nodes)
    }
  }

  without_caller = totals.swap_remove(top) else Share {}
  Split(totals, catalog.graph.names, without_caller.tally)
}

// Finding one call's run costs about as much as climbing from this many.
const runs_per_lookup = 32

// Leaves out the runs that have none of the calls, if that's nearly all of them.
fn runs_to_climb<S: Source>(edit searcher: Searcher<S>, calls: Calls) -> List<Span> {
  if calls.runs.size() < runs_per_lookup { return [calls.runs] }
  nodes = searcher.stretches_of([calls])[0].nodes
  if nodes.size() > calls.runs.size() / runs_per_lookup { return [calls.runs] }

  var runs = List.filled_by(nodes.size(), at => {
    call = searcher.call_at_node(calls.edge, nodes.start + at)
    searcher.run_of(call, calls.runs)
  })

  runs.dedup()
  runs.map(run => Span { start: run, end: run + 1 })
}

// Cuts some of one shelf's runs wherever the service that's `steps` above them changes.
simd fn callers_above<S: Source>(
  edit searcher: Searcher<S>,
  runs: Span,
  steps: Int,
) -> List<(u32, Span)> {
  if shared_caller(edit searcher, runs, steps) is some(service) { return [(service, runs)] }

  catalog = searcher.catalog
  var ancestors = catalog.columns.run_above.get_all(runs, edit searcher.source)
  for _ in 1..steps {
    if ancestors.all(run => run == 0) { break }
    catalog.columns.run_above.look_up_each(edit ancestors, edit searcher.source)
  }

  by_service(runs, ancestors, catalog)
}

// Cuts runs wherever their ancestors' service changes.
inline fn by_service(runs: Span, ancestors: [Size], catalog: Catalog) -> List<(u32, Span)> {
  var callers = List<(u32, Span)>(), start = 0
  while start < ancestors.size {
    service = service_of(ancestors[start], catalog)
    shelf = catalog.runs_of(service)
    end = start
      + (ancestors[start..].find_where(run => not (shelf.start <= run < shelf.end))
        else ancestors.size - start)
    callers.push((service, Span { start: runs.start + start, end: runs.start + end }))
    start = end
  }

  callers
}

// If the first and last runs have the same callers that far up, then so do all those between.
fn shared_caller<S: Source>(edit searcher: Searcher<S>, runs: Span, steps: Int) -> u32? {
  catalog = searcher.catalog
  var ends: [Size; 2] = [runs.start, runs.end - 1], step = 0
  loop {
    service = service_of(ends[0], catalog)
    if service != service_of(ends[1], catalog) { return none }
    if step == steps or service == top { return service }
    catalog.columns.run_above.look_up_each(edit ends, edit searcher.source)
    step += 1
  }
}

fn service_of(run: Size, catalog: Catalog) -> u32 {
  if run >= catalog.run_count() { fail Unreadable.inconsistent }
  catalog.service_of(run)
}
