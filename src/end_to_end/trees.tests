// Tests of `trees`.
import server/scenarios
import ../main { printed, query, refused, shop, trees_per_batch, untidy, with_shop, with_trees }

test "trees prints them all or by number, and refuses a number that it lacks" with scenarios {
  with_shop(() => {
    expect query("trees index") == printed(shop)
    expect query("trees index 4 2") == printed("cart(db)\napp(cart(db! db))\n")
    expect query("trees index 1 5") == refused("there's no tree 5, as the index has 4")
    expect query("trees index 0") == refused("there's no tree 0, as the index has 4")
  })
}

test "all the trees come back in order, however many there are" with scenarios {
  count = each(0, 1, 1024, 2049)
  text = List.filled_by(count, number => "web(s{number})\n").join("")
  with_trees(text, () => { expect query("trees index") == printed(text) })
}

test "more than a batch of trees come back in order, by number or all at once" with scenarios {
  lines = List.filled_by(trees_per_batch + 1, number => "s{number % 7}\n")
  numbers = List.filled_by(lines.size, at => "{lines.size - at}").join(" ")
  with_trees(lines.join(""), () => {
    expect query("trees index {numbers}") == printed(lines.reversed().join(""))
    expect query("trees index") == printed(lines.join(""))
  })
}

test "trees come back tidy, in the order and as often as they're asked for" with scenarios {
  web = "web(auth cart(db! db))\n"
  with_trees(untidy, () => {
    expect query("trees index 4 1 3 1") == printed("café!(db)\n{web}-x(cart(db) pay)\n{web}")
    expect query("trees index 1 5") == refused("there's no tree 5, as the index has 4")
  })
}
