// Tests of `--under` and `--not-under`, with services' names.
import server/scenarios { CommandResult, run_command }
import ../main {
  Row, ads, found_and_failed, printed, query, rows_of, untidy, warnings_of, with_shop, with_trees,
}
import ../model

test "count keeps what's under every --under and no --not-under" with scenarios {
  with_trees(ads, () => {
    expect query("count index db --not-under rank --under ads --under app")
      == printed("db (under ads, under app, not under rank): 1 found, 1 failed (100.00%)\n")
    expect query("count index db --under web --under ads --under web")
      == printed("db (under web, under ads, under web): 2 found, 1 failed (50.00%)\n")
    expect query("count index db --under ads --not-under ads")
      == printed("db (under ads, not under ads): 0 found\n")
    expect query("count index --under ads", input: "db\ncart db\nads db\npay db\n") == printed("""
      db (under ads): 4 found, 3 failed (75.00%)
      cart db (under ads): 2 found, 2 failed (100.00%)
      ads db (under ads): 1 found, 1 failed (100.00%)
      pay db (under ads): 0 found

      """)
  })
}

test "nothing is under a service that no tree has, and each gets one warning" with scenarios {
  with_trees(ads, () => {
    expect query("count index db --under adz")
      == CommandResult { stdout: "db (under adz): 0 found\n", stderr: warnings_of(["adz"]) }
    expect query("count index dv --not-under y --under x --under dv --not-under x").stderr
      == warnings_of(["dv", "x", "y"])
    expect query("count index --not-under adz", input: "db\ndv\n") == CommandResult {
      stdout: "db (not under adz): 19 found, 8 failed (42.11%)\ndv (not under adz): 0 found\n",
      stderr: warnings_of(["adz", "dv"]),
    }
  })
}

test "a value that isn't one name is a wrong command line, whatever the index" with scenarios {
  (command, option) = (
    each(
      "count missing db",
      "count missing",
      "blame missing db",
      "examples missing db",
      "upstream missing db",
    ),
    each("--under", "--not-under"),
  )
  with_shop(() => {
    for value in ["", "''", "'web app'", "web,app", "web,", "web!", "'web(db)'", "web,*", "web!*"] {
      expect run_command("{command} {option} {value}").exit_code == 2
    }
  })
}

test "the printed counts are of the occurrences that a walk keeps" (seed: u8) with scenarios {
  (trees, choice) = (model.random_trees(seed, seed), model.each_choice())
  all_chains = model.all_chains(3)
  with_trees(model.written(trees), () => {
    input = all_chains.map(chain => chain.join(" ")).join("\n")
    output = query("count index{choice.written()}", input: input).stdout
    for at, chain in all_chains {
      (found, line) = (model.kept(trees, chain, choice), output.lines()[at])
      failures = if found.is_empty() { "" } else { ", {found.count(one => one.failed)} failed" }
      expect line.contains(": {found.size} found{failures}")
      if at % 8 == 0 {
        expect query("count index {chain.join(" ")}{choice.written()}").stdout == "{line}\n"
      }
    }
  })
}

test "blame and examples keep to what's under the given services" with scenarios {
  with_trees(ads, () => {
    expect query("blame index db --under ads --min-samples 3") == printed("""
      db (under ads): 4 found, 3 failed (75.00%)

      caller  found  failed     rate
      cart        2       2  100.00%  too few samples (2 trees)
      ads         2       1   50.00%  too few samples (2 trees)

      most failures: cart, with 2 found, 2 failed (100.00%)
      likeliest trouble: none, as no caller with 3 or more samples has a failure

      """)
    expect query("examples index db --under web --under ads -n 9")
      == printed("1: web(ads(cart(db!)) cart(db))\n5: web(ads(db) pay(db!))\n")
  })
}

test "a service's row agrees with --under it, and --not-under it has the rest" (seed: u8)
    with scenarios {
  chain = each("db", "web db")
  with_trees(model.written(model.random_trees(seed, seed)), () => {
    rows = rows_of(query("upstream index {chain} --min-samples 0").stdout)
    for name in ["web", "db", "db2"] {
      (found, failed) = found_and_failed("{chain} --under {name}")
      rest = found_and_failed("{chain} --not-under {name}")
      expect (found + rest.0, failed + rest.1) == found_and_failed(chain)
      expect rows.filter(row => row.name == name)
        == List.filled(Int(found > 0), Row { name, found, failed })
    }
  })
}

test "an option's value can begin with a dash, after =" with scenarios {
  with_trees(untidy, () => {
    expect query("count index cart db --under=-x")
      == printed("cart db (under -x): 1 found, 0 failed (0.00%)\n")
  })
}
