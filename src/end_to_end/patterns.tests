// Tests of `--under` and `--not-under`, with patterns and names that look like them.
import server/scenarios { CommandResult, run_command }
import ../main {
  ads, check_examples, endpoints, found_and_failed, printed, query, rows_of, warnings_of,
  with_trees,
}
import ../model

const families = """
  web(ads-v1(db) cart(db))
  web(ads-v2(cart(db!)) cart(db))
  app(ads-v2(ads-v1(db!)) pay(db))
  app(ads(db!) leads-v1(db))
  web(Ads-v2(db) pay(db!))
  cron(ads-v1(cache) db)
  app(ads-v2(db db!))
  ads-v1

  """

fn no_match(pattern: Str) -> Text { "callpath: no tree has a service matching {pattern}\n" }

fn hidden(pattern: Str) -> Text {
  "callpath: {pattern} is a service's name, so it isn't taken as a pattern\n"
}

test "count takes a pattern as a family of services" with scenarios {
  with_trees(families, () => {
    expect run_command("build - -o new", input: families)
      == printed("8 trees, 36 calls, 12 services\n")
    expect query("count index --under 'ads*'", input: "db\ncart db\nads-v1 db\npay db\n")
      == printed("""
        db (under ads*): 6 found, 4 failed (66.67%)
        cart db (under ads*): 1 found, 1 failed (100.00%)
        ads-v1 db (under ads*): 1 found, 1 failed (100.00%)
        pay db (under ads*): 0 found

        """)
    expect query("count index db --not-under ads-v2 --under 'a*' --under 'ads-*'")
      == printed("db (under a*, under ads-*, not under ads-v2): 1 found, 0 failed (0.00%)\n")
    expect query("count index --under '*' --not-under '*-v1'", input: "db\nads-v1\n")
      == CommandResult {
        stdout: """
          db (under *, not under *-v1): 13 found, 5 failed (38.46%)
          ads-v1 (under *, not under *-v1): 3 found, 0 failed (0.00%)

          """,
        stderr: warnings_of(["*-v1"]),
      }
  })
}

test "blame, upstream and examples take a pattern, and still go by services" with scenarios {
  with_trees(families, () => {
    expect query("blame index db --not-under 'ads*' --min-samples 2") == printed("""
      db (not under ads*): 7 found, 1 failed (14.29%)

      caller    found  failed    rate
      pay           2       1  50.00%
      Ads-v2        1       0   0.00%  too few samples (1 tree)
      cart          2       0   0.00%
      cron          1       0   0.00%  too few samples (1 tree)
      leads-v1      1       0   0.00%  too few samples (1 tree)

      most failures: pay, with 2 found, 1 failed (50.00%)
      likeliest trouble: pay, with 2 found, 1 failed (50.00%)

      """)
    expect query("upstream index db --under 'ads-*' --min-samples 2") == printed("""
      db (under ads-*): 5 found, 3 failed (60.00%)

      service  found  failed     rate  elsewhere  excess
      ads-v2       4       3   75.00%      0.00%     0.6
      cart         1       1  100.00%     50.00%     0.4  too few samples (1 tree)
      app          3       2   66.67%     50.00%     0.2
      ads-v1       2       1   50.00%     66.67%    -0.2
      web          2       1   50.00%     66.67%    -0.2

      best lead: none

      """)
    expect query("examples index db --under 'ads*' --not-under ads-v2 -n 9")
      == printed("4: app(ads(db!) leads-v1(db))\n1: web(ads-v1(db) cart(db))\n")
  })
}

test "nothing is under a pattern that matches no service, and it gets one warning" with scenarios {
  with_trees(families, () => {
    expect query("count index db --under 'zip*'")
      == CommandResult { stdout: "db (under zip*): 0 found\n", stderr: no_match("zip*") }
    expect query("blame index 'z*' --not-under 'z*' --under z --under 'z*'").stderr
      == warnings_of(["z*", "z"]) + no_match("z*")
    expect query("count index --not-under 'z*'", input: "db\ndv\n") == CommandResult {
      stdout: "db (not under z*): 13 found, 5 failed (38.46%)\ndv (not under z*): 0 found\n",
      stderr: no_match("z*") + warnings_of(["dv"]),
    }
  })
}

test "not even * matches anything in an index of no trees" with scenarios {
  with_trees("", () => {
    expect query("count index --under '*'") == CommandResult { stderr: no_match("*") }
  })
}

test "only a value's last * is a wildcard, and a chain has none" with scenarios {
  (question, found, warning) = each(
    ("db --under 'a*'", 1, hidden("a*")),
    ("db --under 'a**'", 2, ""),
    ("db --under 'a*b'", 1, ""),
    ("db --under '**'", 1, ""),
    ("db --under '*'", 1, hidden("*")),
    ("db --not-under '*'", 7, hidden("*")),
    ("db --under 'é*'", 1, ""),
    ("'a*' db", 1, ""),
    ("'*'", 1, ""),
  )
  with_trees("a(db)\na*(db)\na*b(db)\nab(db)\n*(db)\néa(db)\nèa(db)\ndb\n", () => {
    expect found_and_failed(question) == (found, 0)
    examples = query("examples index {question} -n 9")
    expect examples.stdout.lines().size == found and examples.stderr == warning
  })
}

test "a service whose name ends in * is counted alone" with scenarios {
  with_trees("GET/*(db!)\nGET/a(db)\nGET/b(db)\n", () => {
    expect found_and_failed("db --under 'GET/*'") == (1, 1)
    expect found_and_failed("db --not-under 'GET/*'") == (2, 0)
  })
}

test "every question takes a service's name that ends in * as that service, with a warning"
    with scenarios {
  with_trees(endpoints, () => {
    for (command, stdout) in [
      (
        "count index --under 'GET/*'",
        """
          db (under GET/*): 3 found, 2 failed (66.67%)
          cart db (under GET/*): 1 found, 0 failed (0.00%)
          GET/b db (under GET/*): 0 found

          """,
      ),
      (
        "upstream index db --not-under 'GET/*' --min-samples 2",
        """
          db (not under GET/*): 6 found, 1 failed (16.67%)

          service  found  failed     rate  elsewhere  excess
          GET/*x       1       1  100.00%      0.00%     0.8  too few samples (1 tree)
          app          3       1   33.33%      0.00%     0.5
          GET/a        1       0    0.00%     20.00%    -0.2  too few samples (1 tree)
          cart         1       0    0.00%     20.00%    -0.2  too few samples (1 tree)
          GET/b        3       0    0.00%     33.33%    -0.5
          web          3       0    0.00%     33.33%    -0.5

          best lead: none

          """,
      ),
      (
        "blame index db --under 'GET/*' --min-samples 2",
        """
          db (under GET/*): 3 found, 2 failed (66.67%)

          caller  found  failed     rate
          GET/*       2       2  100.00%
          cart        1       0    0.00%  too few samples (1 tree)

          most failures: GET/*, with 2 found, 2 failed (100.00%)
          likeliest trouble: GET/*, with 2 found, 2 failed (100.00%)

          """,
      ),
      (
        "examples index db --under 'GET/**' --not-under 'GET/*' -n 9",
        "3: app(GET/*x(db!) GET/b(cart(db)))\n",
      ),
    ] {
      expect query(command, input: "db\ncart db\nGET/b db\n")
        == CommandResult { stdout, stderr: hidden("GET/*") }
    }
  })
}

test "a name that hides a pattern gets one warning, in order, and only if it hides a service"
    with scenarios {
  with_trees("*(db)\na*(db)\nab(db)\nc*(db)\n", () => {
    expect query("count index dv --not-under '*' --not-under 'a*' --under 'a*' --under x").stderr
      == warnings_of(["dv"]) + hidden("a*") + warnings_of(["x"]) + hidden("*")
    expect query("count index --under 'a*'", input: "dv\ndb\n").stderr
      == hidden("a*") + warnings_of(["dv"])
    expect query("count index db --under 'c*'")
      == printed("db (under c*): 1 found, 0 failed (0.00%)\n")
  })
}

test "whatever a service is named, its row agrees with --under that name, and with a walk" (
  seed: u8,
  picks: (u8, u8, u8),
) with scenarios {
  values =
    [picks.0, picks.1, picks.2].map(pick => copy model.odd_names[Int(pick) % model.odd_names.size])
  trees = model.renamed(model.random_trees(seed, 40), [values[0], "db", values[1]])
  with_trees(model.written(trees), () => {
    rows = rows_of(query("upstream index db --min-samples 0").stdout)
    for row in rows {
      expect row.mark is none
      expect found_and_failed("db --under='{row.name}'") == (row.found, row.failed)
    }

    for value in values {
      for choice in [model.Choice { under: [value] }, model.Choice { not_under: [value] }] {
        kept = model.kept(trees, ["db"], choice)
        expect found_and_failed("db{choice.written()}")
          == (kept.size, kept.count(one => one.failed))
        check_examples(trees, ["db"], choice)
      }
    }
  })
}

test "under a pattern is all but what's under none of its services, each named" (seed: u8)
    with scenarios {
  chain = each("db", "web db")
  with_trees(model.written(model.random_trees(seed, seed)), () => {
    (found, failed) = found_and_failed("{chain} --under 'db*'")
    rest = found_and_failed("{chain} --not-under db --not-under db2")
    expect (found + rest.0, failed + rest.1) == found_and_failed(chain)
    expect found_and_failed("{chain} --not-under 'db*'") == rest
  })
}
