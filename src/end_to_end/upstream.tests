// Tests of `upstream`.
import server/scenarios { CommandResult, run_command }
import ../main {
  FewSamples, ads, expected_row, holder_of, printed, query, rows_of, warnings_of, with_trees,
}
import ../model

test "upstream ranks the services above a chain, and names the best lead" with scenarios {
  with_trees(ads, () => {
    expect run_command("build - -o new", input: ads) == printed("9 trees, 45 calls, 9 services\n")
    expect query("upstream index db --min-samples 3") == printed("""
      db: 19 found, 8 failed (42.11%)

      service  found  failed     rate  elsewhere  excess
      cron         4       4  100.00%     26.67%     2.3  too few samples (1 tree)
      ads          4       3   75.00%     33.33%     1.3
      rank         1       1  100.00%     38.89%     0.6  too few samples (1 tree)
      pay          3       1   33.33%     43.75%    -0.3
      db           1       0    0.00%     44.44%    -0.4  too few samples (1 tree)
      app          6       2   33.33%     46.15%    -0.5
      web          8       2   25.00%     54.55%    -1.4
      cart         9       2   22.22%     60.00%    -1.8

      best lead: ads, with 4 found, 3 failed (75.00%)

      """)
    expect query("upstream index db --not-under cron --min-samples 3 -n 2") == printed("""
      db (not under cron): 15 found, 4 failed (26.67%)

      service  found  failed     rate  elsewhere  excess
      ads          4       3   75.00%      9.09%     1.9
      rank         1       1  100.00%     21.43%     0.7  too few samples (1 tree)
      (5 more)

      best lead: ads, with 4 found, 3 failed (75.00%)

      """)
    expect query("upstream index db --not-under ads --not-under cron --min-samples 3 -n 3")
      == printed("""
        db (not under ads, not under cron): 11 found, 1 failed (9.09%)

        service  found  failed    rate  elsewhere  excess
        pay          3       1  33.33%      0.00%     0.7
        web          6       1  16.67%      0.00%     0.5
        db           1       0   0.00%     10.00%    -0.1  too few samples (1 tree)
        (2 more)

        best lead: none

        """)
  })
}

test "upstream still answers with no occurrences, no rows or nothing elsewhere" with scenarios {
  heading = "service  found  failed  rate  elsewhere  excess"
  with_trees(ads, () => {
    expect query("upstream index").exit_code == 2
    expect query("upstream index web db") == printed("web db: 0 found\n")
    expect query("upstream index dv")
      == CommandResult { stdout: "dv: 0 found\n", stderr: warnings_of(["dv"]) }
    expect query("upstream index cron db")
      == printed("cron db: 4 found, 4 failed (100.00%)\n\n{heading}\n\nbest lead: none\n")
    expect query("upstream index db -n 0 --min-samples 4").stdout
      .ends_with("\n{heading}\n(8 more)\n\nbest lead: ads, with 4 found, 3 failed (75.00%)\n")
    expect query("upstream index db --under cron --min-samples 0").stdout
      .ends_with("\ncron         4       4  100.00%          -     0.0\n\nbest lead: none\n")
  })
}

test "a lead needs 30 trees and ten services are listed, unless told otherwise" with scenarios {
  others = List.filled_by(11, at => "s{at}(db)\n").join("")
  trees = "a(a(db!) db!)\n".repeat(29) + "b(db!)\n".repeat(30) + others.repeat(30)
  with_trees(trees, () => {
    expect query("upstream index db").stdout
      .ends_with("\n(3 more)\n\nbest lead: b, with 30 found, 30 failed (100.00%)\n")
  })
}

test "upstream's rows, marks and lead go by the occurrences that a walk keeps" (
  seed: u8,
  min_samples: FewSamples,
  limit: FewSamples,
) with scenarios {
  (trees, choice) = (model.random_trees(seed, seed), model.each_choice())
  with_trees(model.written(trees), () => {
    for chain in ["db", "web", "web db", "db db db"] {
      found = model.kept(trees, chain.words().map(name => Text(name)), choice)
      question = "index {chain}{choice.written()}"
      outcome = query("upstream {question} --min-samples {min_samples} -n {limit}")
      expect outcome.exit_code == 0
      expect outcome.stdout.starts_with(query("count {question}").stdout)
      expect rows_of(outcome.stdout)
        == model.by_excess(found).first_items(limit).map(row => expected_row(row, min_samples))
      expect holder_of("best lead", outcome.stdout)
        == (model.best_lead(found, min_samples) else "none")
    }
  })
}
