// Tests of `build`, from a file that grows or is written over meanwhile.
import sim
import tasks
import server/scenarios { read_file_bytes, run_command, start_command, write_file }
import ../main { in_first_format, printed, refused, run_while_writing, with_shop }
import ../fixtures

// Cuts can fall in a name, a character, a byte-order mark, a gap or a line's ending.
const log_lines: List<Text> = [
  "web(db! cart(db))\n",
  "cron\n",
  "\u{feff}café! (db, né)\r\n",
  " ,\n",
  "app()\n",
  "db!\n",
]

fn check_growing_log(lines: [Str], first_size: Size, next_size: Size, operation: Int) {
  log = lines.join("").into_bytes()
  write_file("log", log[..first_size])
  (outcome, _) = tasks.all(
    () => sim.pause_at_file_operation(
      operation,
      1m,
      () => run_command("build log -o new"),
      _ => write_file("log", log[..next_size]),
    ).0,
    () => {
      _ = tasks.sleep(900ms)
      write_file("log", log)
    },
  )

  had = log[..first_size].count(byte => byte == '\n')
  possible = List.filled_by(lines.size - had + 1, more => lines[..had + more].join(""))
  saved = read_file_bytes("new") else fixtures.file_of("")
  expect possible.any(trees => saved == fixtures.file_of(trees))
  expect outcome.stderr is "" | "callpath: log: there are no trees to index\n"
}

// Goes by the first format's parser, and returns none for a bad line.
fn plain_file_of(line: [u8]) -> List<u8>? {
  in_first_format(line) catch _ { return none }
}

test "a file that changes during a build is never indexed as a blend" with scenarios {
  // It takes more than one read.
  (earlier, later) = ("web(db)\n".repeat(20_000), "app(db)\n".repeat(20_000))
  with_shop(() => {
    write_file("day", earlier)
    if run_while_writing("build day -o index", "day", later).exit_code == 0 {
      expect run_command("count index web").stdout.cut_text(" found").0 is "web: 0" | "web: 20000"
    }
  })
}

test "however the file changes, a build indexes one version of it, or changes nothing"
    with scenarios {
  // Long names make a few lines take several reads.
  (web, app) = ("web({"x".repeat(50_000)})\n", "app({"x".repeat(50_000)})\n")
  earlier = web.repeat(6)
  later = web.repeat(each(0, 2, 6)) + app.repeat(each(0, 4, 7))

  // A file that's longer by the first read looks just like one that was added to.
  versions = [earlier[..], later[..], later.first_bytes(earlier.size)]
  with_shop(() => {
    before = read_file_bytes("index")
    write_file("day", earlier)
    outcome = run_while_writing("build day -o index", "day", later)
    if outcome.exit_code == 0 {
      expect versions.any(trees => read_file_bytes("index") == fixtures.file_of(trees, 1 << 20))
    } else {
      expect outcome.exit_code == 1 and read_file_bytes("index") == before

      // A log that's only added to can always be indexed.
      expect not later.starts_with(earlier)
    }
  })
}

test "a line that's still being written is left out of a build" with scenarios {
  with_shop(() => {
    write_file("log", "checkout(db)\n" + each("checko", "checkout(d"))
    process = start_command("build log -o index")
    _ = tasks.sleep(100ms)
    write_file("log", "checkout(db)\n".repeat(3))
    expect process.wait_for_exit(1m) == 0 and process.stderr() == ""
    expect run_command("trees index") == printed("checkout(db)\n")
  })
}

test "an unfinished last line that doesn't grow is a tree, or a bad line" with scenarios {
  with_shop(() => {
    write_file("log", "web(db)\ncron")
    expect run_command("build log -o index") == printed("2 trees, 3 calls, 3 services\n")
    write_file("log", "web(db)\ncheckout(d")
    expect run_command("build log -o index") == refused("log:2:11: the line ends before its last )")
  })
}

// The log grows once during the build's reads, and is finished within the second.
test "wherever a growing log is cut, a build has only its whole trees, and all that it had" (
  picks: List<u8>,
  cuts: (u8, u8),
  operation: u8,
) with scenarios {
  lines = (picks + [0]).map(pick => log_lines[pick % 6][..])
  log = lines.join("").into_bytes()
  sizes = [Int(cuts.0) % log.size, Int(cuts.1) % log.size].sorted()
  with_shop(() => check_growing_log(lines, sizes[0], sizes[1], 1 + operation % 16))
}

test "a growing log gives only whole trees even if it's empty at first" with scenarios {
  with_shop(() => check_growing_log(["web(db)\n", "app(db)\n"], 0, each(2, 10, 13), each(1..=16)))
}

test "a log that's written over while a build waits is never cut within a line" with scenarios {
  (earlier, later) = ("web(db)\nchecko", "checkout-v2(db)\ncron(db)\n")

  // A file that's longer by the first read looks just like one that was added to.
  versions = [earlier, later, ""]
  with_shop(() => {
    write_file("log", earlier)

    // By the last of these operations, the build is only looking at the size again and again.
    _ = sim.pause_at_file_operation(
      each(1..=30),
      1m,
      () => run_command("build log -o new"),
      _ => write_file("log", later),
    )

    saved = read_file_bytes("new") else fixtures.file_of("")
    expect versions.any(trees => saved == fixtures.file_of(trees))
  })
}

test "a build waits just if more could turn the last line into another tree" with scenarios {
  scraps: List<List<u8>> = [[], ['a'], ['('], [')'], ['!'], [' '], [0xc3], [0]]
  start = concat([each("", "\u{feff}a", "a(b", "a(b(c)"), each(scraps)])
  endings = [[], ['z'], [0xa9], concat(["(z)"])].flat_map(
    more => List.filled_by(6, count => concat([more, ")".repeat(count)]))
  )
  with_shop(() => {
    for scrap in scraps {
      line = start + scrap
      could_go_on = plain_file_of(line) != plain_file_of("") and endings.any(ending => {
        plain_file_of(line + ending) is some(longer) and plain_file_of(line) != longer
      })

      write_file("log", concat(["web(db)\n", line]))
      began = Clock.monotonic()
      outcome = run_command("build log -o index")
      expect (Clock.monotonic() - began).seconds() == Int(could_go_on)
      expect outcome.exit_code == Int(plain_file_of(line) is none)
      if outcome.exit_code == 0 {
        expect read_file_bytes("index") == fixtures.file_of(concat(["web(db)\n", line]))
      }
    }
  })
}
