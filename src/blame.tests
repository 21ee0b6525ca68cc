import ./tallies { Caller, Tally }

// Each pair is a caller's failures, and its occurrences, which are each in a tree of their own.
fn callers_with(tallies: [(Int, Int)]) -> List<Caller> {
  tallies.map(((failures, count)) => Caller {
    name: "",
    tally: Tally { count, failures },
    samples: count,
  })
}

test "a busy caller has the most failures, and a quieter one is the trouble" {
  callers = callers_with([(100, 10_000), (29, 29), (15, 30)])
  expect most_failures(callers) == 0
  expect likeliest_trouble(callers, 29) == 1
  expect likeliest_trouble(callers, 30) == 2
  expect likeliest_trouble(callers, 31) == 0
  expect likeliest_trouble(callers, 10_001) is none
}

test "nobody is named if nobody failed" {
  for callers in [callers_with([]), callers_with([(0, 50), (0, 0)])] {
    expect most_failures(callers) is none
    expect likeliest_trouble(callers, 0) is none
  }

  expect likeliest_trouble(callers_with([(3, 3), (0, 500)]), 30) is none
}

test "a tie goes to the first" {
  expect most_failures(callers_with([(1, 9), (5, 9), (5, 7)])) == 1
  expect likeliest_trouble(callers_with([(1, 90), (20, 80), (10, 40)]), 30) == 1
}

test "rates are told apart where a float couldn't" {
  huge = 1 << 55
  expect likeliest_trouble(callers_with([(huge - 2, huge - 1), (huge - 1, huge)]), 30) == 1
}

test "trees are only counted for callers that are listed, or could be the trouble" {
  var callers =
    callers_with([(50, 500), (40, 800), (30, 30), (29, 29), (20, 40), (15, 30), (0, 99)])
  for edit caller in callers { caller.samples = none }
  count_samples(edit callers, 30, 2, at => if at == 2 { 1 } else { 30 })
  expect callers.map(caller => caller.samples) == [30, 30, 1, none, 30, none, none]
  expect likeliest_trouble(callers, 30) == 4
}
