// Tests of indexes that are old, damaged, or written over while they're read.
import io
import tasks
import server/scenarios { CommandResult, read_file_bytes, run_command, write_file }
import ../chains
import ../count_stream
import ../examples
import ../filters { Filter, FilterOptions }
import ../indexes { Index }
import ../main { printed, query, refused, run_while_writing, shop, with_shop, with_trees }
import ../questions
import ../rebuilding
import ../fixtures

test "an index in the first format gives the same answers, and can be built again" with scenarios {
  with_shop(() => {
    for (command, rest) in [
      ("count", "cart db"),
      ("count", "dv"),
      ("count", ""),
      ("blame", "db --back 2"),
      ("examples", "db"),
      ("trees", "3 1"),
      ("trees", ""),
    ] {
      expect query("{command} index {rest}", input: "pay db\ndv\n").exit_code == 0
    }

    expect run_command("build shop -o old").exit_code == 0
    expect read_file_bytes("old") == read_file_bytes("index")
  })
}

test "an index of no trees still opens, in either format" with scenarios {
  with_trees("", () => {
    expect run_command("trees index") == printed("")
    expect run_command("blame index db") == CommandResult {
      stdout: "db: 0 found\n",
      stderr: "callpath: no tree has a service named db\n",
    }
  })
}

test "a question gets the answer of one version of a changing index, or none" with scenarios {
  command = each(
    "count index db",
    "blame index db",
    "examples index db",
    "trees index 1",
    "trees index",
    "upstream index db",
    "count index db --not-under db",
  )

  // The two have the same size and layout, so a blend of them would look sound.
  (earlier, later) = (fixtures.file_of("a(db! db)\nb(db)"), fixtures.file_of("c(db db!)\nd(db)"))
  with_shop(() => {
    write_file("index", later)
    later_answer = run_command(command)
    write_file("index", earlier)
    answers = [run_command(command), later_answer]
    outcome = run_while_writing(command, "index", later)
    expect answers.has(outcome) or (outcome.exit_code == 1 and outcome.stdout == "")
  })
}

test "a file that isn't a whole index is refused" with scenarios {
  with_shop(() => {
    expect run_command("count shop db") == refused("shop: this isn't an index")
    expect run_command("count nothing db") == refused("\"nothing\": no such file or folder")

    var bytes = read_file_bytes("index") else panic("the build saved it")
    bytes[100] ^= 1
    write_file("index", bytes)
    expect run_command("count index db")
      == refused("index: the index is damaged: its checksum is wrong")
  })
}

test "an index that's written over after its check gives no answer" with scenarios {
  with_shop(() => {
    (index, chain) = (Index(io.open("index")), chains.parse("db"))
    expect questions.tally(index, chain).count == 6

    _ = tasks.sleep(1s)
    io.open_to_write("index").write_at(8, [0])
    expect questions.tally(index, chain) fails io.Error { reason: :changed, .. }
  })
}

test "no question is answered once the index is written over, even with the same bytes"
    with scenarios {
  with_shop(() => {
    (index, chain) = (Index(io.open("index")), chains.parse("db"))
    write_file("chains", "db\n")
    _ = tasks.sleep(1s)
    io.open_to_write("index").write_at(0, [0])
    expect questions.breakdown(index, chain, 1, 30, 10) fails io.Error { reason: :changed, .. }
    expect examples.show(index, chain, 1, none, _ => {}) fails io.Error { reason: :changed, .. }

    expect questions.leads_for(index, chain, 30, 10) fails io.Error { reason: :changed, .. }
    expect index.sieve_for(index.filter_for(FilterOptions { under: ["web"] })) fails io.Error {
      reason: :changed,
      ..,
    }

    expect rebuilding.lines(index, [0]) fails io.Error { reason: :changed, .. }
    expect rebuilding.print_all(index, _ => {}) fails io.Error { reason: :changed, .. }
    expect count_stream.answer_each_line(
      index,
      io.reader("chains"),
      Filter {},
      (_, _) => {},
    ) fails io.Error { reason: :changed, .. }
  })
}

test "no command prints anything from a damaged index" with scenarios {
  command = each(
    "count bad db",
    "count bad",
    "blame bad db",
    "examples bad db",
    "trees bad 1",
    "trees bad",
    "upstream bad db",
  )
  with_shop(() => {
    file = fixtures.file_of(shop)
    var damaged: List<List<u8>> = [[], file[..8].list(), file[..file.size - 1].list(), file + file]

    // The second of these makes it claim to be in the first format.
    for (at, flips) in [
      (0, u8(1)),
      (7, 3),
      (7, 1),
      (8, 1),
      (file.size - 21, 1),
      (file.size - 1, 128),
    ] {
      damaged.push(file)
      damaged[damaged.size - 1][at] ^= u8(flips)
    }

    for bytes in damaged {
      write_file("bad", bytes)
      outcome = run_command(command, input: "db\n")
      expect outcome.exit_code == 1 and outcome.stdout == ""
    }
  })
}
