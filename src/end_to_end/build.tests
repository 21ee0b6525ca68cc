// Tests of `build`: what it refuses, and which files it may replace.
import io
import tasks
import server/scenarios {
  check_all_or_nothing, check_concurrent, read_file, read_file_bytes, run_command, start_command,
  write_file,
}
import ../build/input
import ../build/transform
import ../format
import ../main { printed, refused, shop, untidy, with_shop }
import ../fixtures
import ../syntax

table BlankLine | text: Str {
  empty         | ""
  separators    | " \t,"
  windows       | "\r"
  marked        | "\u{feff} "
}

test "a bad line stops the build, and the old index stays" with scenarios {
  with_shop(() => {
    before = read_file_bytes("index")
    write_file("bad", "a(b)\n\na(b))\n")
    expect run_command("build bad -o index") == refused("bad:3:5: this ) has no (")
    expect read_file_bytes("index") == before
  })
}

test "an empty feed is refused, and the old index stays" with scenarios {
  with_shop(() => {
    expect run_command("build - -o index", input: "") == refused("-: there are no trees to index")
    expect run_command("trees index") == printed(shop)
  })
}

test "blank lines change no file, unless there's a tree among them" (
  before: List<BlankLine>,
  after: List<BlankLine>,
  is_piped: Bool,
  replaces: Bool,
) with scenarios {
  (trees, out) = (if is_piped { "-" } else { "day" }, if replaces { "index" } else { "new" })
  (start, end) =
    (before.map(line => "{line.text}\n").join(""), after.map(line => line.text).join("\n"))
  with_shop(() => {
    write_file("day", start + end)
    had = (io.list_names("."), read_file_bytes(out))
    expect run_command("build {trees} -o {out}", input: start + end)
      == refused("{trees}: there are no trees to index")
    expect (io.list_names("."), read_file_bytes(out)) == had

    write_file("day", "{start}a\n{end}")
    expect run_command("build {trees} -o {out}", input: "{start}a\n{end}")
      == printed("1 tree, 1 call, 1 service\n")
  })
}

test "the size of a batch changes neither the trees nor a bad line's number" with scenarios {
  batch_size = each(1, 2, 7, 31, 32, 33, 1000)
  with_shop(() => {
    var file = List<u8>()
    transform.of(input.from_stream(io.reader("shop"), batch_size))
      .write(piece => file.extend(piece))
    expect read_file_bytes("index") == file
    write_file("bad", shop + "\n" + shop + "web(")
    expect input.from_stream(io.reader("bad"), batch_size) fails syntax.BadLine {
      line: 10,
      column: 5,
      ..,
    }
  })
}

test "a build never overwrites trees" with scenarios {
  with_shop(() => {
    refusal = refused("shop: this isn't an index, so it won't be replaced")
    for command in ["build shop -o shop", "build other -o shop", "build - -o shop"] {
      expect run_command(command) == refusal
    }

    expect read_file("shop") == shop
  })
}

test "a build doesn't overwrite trees that are put at its output while it runs" with scenarios {
  out = each("new", "index")
  with_shop(() => {
    process = start_command("build - -o {out}")
    process.type_text(shop)
    _ = tasks.sleep(1s)
    write_file(out, shop)
    process.close_input()
    expect process.wait_for_exit(1m) == 1
    expect read_file(out) == shop
  })
}

test "only an empty file or one that starts as an index does is replaced" with scenarios {
  (contents, is_replaced) = each(
    ("", true),
    ("\0XBWIDX", true),
    ("\0XBWIDX, and then damage", true),
    ("a", false),
    ("\n", false),
    ("\0XBWID", false),
    ("\0XBWIDY, or some other format", false),
  )

  with_shop(() => {
    write_file("out", contents)
    expect run_command("build shop -o out").exit_code == if is_replaced { 0 } else { 1 }
    expect (read_file("out") == contents) == not is_replaced
  })
}

test "no file of trees starts as an index does" {
  expect fixtures.trees_of(format.magic + each("", "(a)\n")) fails syntax.BadLine { line: 1, .. }
}

test "whatever fails in a build, the index is the old one or the new one" with scenarios {
  with_shop(() => check_all_or_nothing("build other -o index", reads: ["count index cart db"]))
}

test "two commands at once act as if one ran after the other" with scenarios {
  commands = ["build other -o index", "build shop -o index", "count index cart db"]
  (first, second) = (each(commands), each(commands))
  with_shop(() => check_concurrent(first, second))
}

test "a build succeeds even if its reader goes away, as its index is saved by then" with scenarios {
  with_shop(() => {
    process = start_command("build other -o index")
    process.close_output()
    expect process.wait_for_exit(1m) == 0
    expect run_command("trees index") == printed("cart(db!)\n")
  })
}

test "refused builds leave the index and the file of trees as they were" with scenarios {
  with_shop(() => {
    write_file("day", untidy)
    write_file("bad", "a(b)\n\né(b))\n")
    expect run_command("build day -o index") == printed("4 trees, 14 calls, 8 services\n")
    before = read_file_bytes("index")
    expect run_command("build bad -o index") == refused("bad:3:6: this ) has no (")
    expect run_command("build - -o day", input: "web(db)\n")
      == refused("day: this isn't an index, so it won't be replaced")
    expect read_file_bytes("index") == before and read_file_bytes("day") == untidy.bytes.list()
  })
}
