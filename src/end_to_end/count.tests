// Tests of `count`, of one chain or of those on standard input.
import tasks
import server/scenarios { CommandResult, run_command, start_command }
import ../main { endpoints, printed, query, refused, shop, untidy, with_shop, with_trees }
import ../model

test "count gives a chain's occurrences and failures, and warns of an unknown name" with scenarios {
  with_shop(() => {
    expect query("count index cart db") == printed("cart db: 5 found, 2 failed (40.00%)\n")
    expect query("count index 'web cart' db")
      == printed("web cart db: 2 found, 1 failed (50.00%)\n")
    expect query("count index web db") == printed("web db: 0 found\n")
    expect query("count index cart dv") == CommandResult {
      stdout: "cart dv: 0 found\n",
      stderr: "callpath: no tree has a service named dv\n",
    }

    expect query("count index cart db!").exit_code == 2
  })
}

test "count reads chains from standard input, up to the first bad one" with scenarios {
  with_shop(() => {
    expect query("count index", input: "pay db\n\ndb cart\npay(db)\ndb\n") == CommandResult {
      ..refused("line 4: a chain is just services' names, with spaces between them"),
      stdout: "pay db: 1 found, 0 failed (0.00%)\ndb cart: 0 found\n",
    }
  })
}

test "count skips a spreadsheet's empty row, but counts its line" with scenarios {
  with_trees(endpoints, () => {
    expect query("count index", input: ",\napp,db\n , ,\t,\r\nGET/*,db,\ncron\n,,") == printed("""
      app db: 1 found, 0 failed (0.00%)
      GET/* db: 2 found, 2 failed (100.00%)
      cron: 1 found, 0 failed (0.00%)

      """)
    expect query("count index", input: ",\n,,\ndb!\n")
      == refused("line 3: a chain is just services' names, with spaces between them")

    alone = query("count index ,")
    expect alone.exit_code == 2 and alone.stderr.contains("a chain needs at least one service")
  })
}

test "to count, a line that build skips is the same as an empty one" (gaps: List<List<u8>>)
    with scenarios {
  command = "count index{each("", " --under web")}"
  blanks = gaps.map(picks => picks.map(pick => [",", " ", "\t", "\r"][pick % 4]).join(""))
  with_trees(shop, () => {
    expect run_command("build - -o new", input: blanks.join("\n"))
      == refused("-: there are no trees to index")
    for ending in ["", "\ndb!"] {
      expect query(command, input: blanks.join("\ncart,db\n") + ending)
        == query(command, input: blanks.map(_ => "").join("\ncart,db\n") + ending)
    }
  })
}

test "count answers chains as they arrive, and numbers their lines from the first" with scenarios {
  with_shop(() => {
    process = start_command("count index")
    for sent, line in ["\u{feff}pay db\n", "pay db\n", "\npay db\n"] {
      process.type_text(line)
      _ = tasks.sleep(1s)
      expect process.stdout() == "pay db: 1 found, 0 failed (0.00%)\n".repeat(sent + 1)
    }

    // A byte-order mark is only skipped on the first line, wherever the input is cut.
    process.type_text("\u{feff}db\npay!\n")
    expect process.wait_for_exit(1m) == 1
    expect process.stdout().ends_with("\u{feff}db: 0 found\n")
    expect process.stderr().contains("callpath: line 6: ")
  })
}

test "the printed counts equal a walk over the trees" (steps: List<model.Step>) with scenarios {
  trees = model.grow(steps)
  all_chains = model.all_chains(3)
  with_trees(model.written(trees), () => {
    input = all_chains.map(chain => chain.join(" ")).join("\n")
    output = query("count index", input: input).stdout
    for at, chain in all_chains {
      found = model.occurrences(trees, chain)
      failures = if found.is_empty() { "" } else { ", {found.count(one => one.failed)} failed" }
      expect output.lines()[at].cut_text(" (").0
        == "{chain.join(" ")}: {found.size} found{failures}"
    }
  })
}

test "a reader that goes away ends the tool with 141" with scenarios {
  with_shop(() => {
    process = start_command("count index db")
    process.close_output()
    expect process.wait_for_exit(1m) == 141
  })
}

test "count finds overlapping chains and odd names, and only direct calls in order" with scenarios {
  with_trees(untidy, () => {
    input = "a a\nweb db\ndb cart\n\ncafé db\ncart,db\npay(db)\ndb\n"
    expect query("count index", input: input) == CommandResult {
      ..refused("line 7: a chain is just services' names, with spaces between them"),
      stdout: """
        a a: 2 found, 1 failed (50.00%)
        web db: 0 found
        db cart: 0 found
        café db: 1 found, 0 failed (0.00%)
        cart db: 3 found, 1 failed (33.33%)

        """,
    }
  })
}

test "count skips a form feed among white space, but not beside a comma or a name" with scenarios {
  refusal = refused("line 2: a chain is just services' names, with spaces between them")
  with_trees(shop, () => {
    expect query("count index", input: " \u{c}\t\n,\u{c}\n") == refusal
    expect query("count index", input: "\u{c}\ndb\u{c}\n") == refusal
  })
}
