# Notes

## Open questions about the spec
- **Is a last line of just `cron` a tree that "was there", if the log then grows by its line feed?** It's taken not to be, as the ticket says to leave out a line that could go on if the file grows at all. So rule 12 doesn't cover it, and the next build has it.

## Rules that must always hold
1. A chain's count and failures are what I'd get by walking every tree that I put in, wherever in a tree the chain begins.
2. A chain matches only direct calls, in the order that I gave.
3. I can get any tree back, with its children in order and its failures marked.
4. A caller is never named as the likeliest trouble unless the chain is under it in at least `--min-samples` different trees, and no caller with that many has a higher failure rate. Nor is one that never failed.
5. Every example that I'm shown is one of my trees, and has an occurrence of the chain that's kept.
6. A bad line or a damaged index gets me an error, never a wrong number.
7. A build that fails leaves my old index as it was, and no command overwrites my trees.
8. A build that's given no trees leaves my files as they were.
9. An occurrence counts exactly once for each service above it, however often that service is there, and for no other. So whatever a service is named, its row in `upstream` agrees with `--under` that name, and `--under` and `--not-under` it add up to the whole.
10. A service with fewer than `--min-samples` different trees is never the best lead.
11. An occurrence that's under several of a pattern's services is counted once.
12. A log that keeps growing gives only whole trees that were written, and loses none that was there when the build began.

## Other rules
- A count is of occurrences, so one tree can add several, and they may overlap: `a(a(a))` has `a a` twice. A caller's found, failed and rate go by occurrences too.
- A chain has failed when its last call is marked as failed. A failure isn't passed up or down a tree.
- `blame` gives two titles: the caller with the most failures, and the likeliest trouble.
- A caller is the service that directly called the chain's first one, unless `--back` asks for one further up.
- A tree is one sample for each caller that has the chain under it at that distance, however often and by whatever paths, failed or not. Two lines with the same text are two trees.
- The number in `too few samples (1000 trees)` has no commas, like the rest of `blame`'s numbers. `(N more)` and `(no caller)` are never marked.
- A name is any UTF-8 without spaces, commas, parentheses, `!`, control characters or marks that change the direction of text. Names are compared byte for byte. One that begins with `-` needs `--` before it on a command line, or `=` as an option's value, as in `--under=-x`.
- Commas count as spaces, `a()` is `a`, and a byte-order mark at the start of a tree's line is skipped. Trees are rebuilt with single spaces.
- Blank lines are skipped and get no number, so in a file with none, a tree's number is its line's.
- The first bad line stops a build, with its line and its column in bytes. The first bad chain on standard input stops `count`.
- A build won't replace a file that has anything in it, unless it starts as an index does. It looks before it reads the trees, and again just before the new index takes the file's place. An index can't be added to, so build it again.
- Trees that another program puts at the output in a build's last moment, while the new index is being synced and renamed, are outside rule 7, and are replaced.
- A build with no trees, whose output isn't an index either, reports the output, which it looks at first. An index of no trees that an earlier version built still opens.
- A build reads a file as far as it went at the start, so a log may grow meanwhile. If bytes that it has read are cut off or changed before it has read the rest, it stops with an error.
- A last line *could still go on* if it has no line feed, and more bytes could make it a tree that it isn't yet. That takes in `cron!`, `cron ` and a character that's cut short. A build doesn't wait for a tree whose last `)` is there, a line that's bad whatever follows, a blank line or an empty file.
- A build that has saved its index succeeds. If it can't print its summary, it only warns.
- A build writes the second format, and the same trees always give the same bytes. An index in the first format still opens, and gives the same answers, but no time limit applies to it.
- Every run checks the whole index, however little of it the question needs.
- A command stops with an error if its index's size or time changes while it's being read, as under `cp`. A build replaces the file whole, and disturbs no reader.
- `trees` with no numbers stops with an error if the index has 2^29 or more different pairs of caller and callee, where each service that's ever a root counts as a pair. It also stops at a batch of neighboring trees (at most 16,384, and fewer if the average tree is large) with more than 2^32 - 2 calls. What it has printed by then is whole trees, in order. Trees that are asked for by number have neither limit.
- `blame` and `upstream` call the index damaged, and print nothing, if the occurrences that they found don't add up to the chain's count. So does `examples` if a tree that it found has no occurrence that's kept.
- On standard input, `count` skips a line of only commas and spaces, which still counts in an error's line number. It skips a byte-order mark only at the start of the first line.
- A chain with a service that no tree has is found 0 times. That gets a warning on standard error, and isn't a failure.
- Callers are listed by most failures and then by name, and a tie for either title goes to the first of them. Both are chosen from all the callers, listed or not.
- The caller with the most failures is given however few samples it has, as that's a count and not a judgment.
- Occurrences that begin too near a root to have the caller that's asked for are listed as `(no caller)`, which is never named.
- Examples are the first that the index's order gives, and not a random sample or the earliest trees.
- An occurrence is *under* each service between its chain's first call and the root. The chain's own calls don't count, but the same service further up does.
- A value of `--under` or `--not-under` that ends in `*` is a *pattern*, unless it's exactly the name of a service in the index. A pattern matches every service whose name begins with what comes before that `*`, byte for byte. Any other `*`, and any in a chain, is part of a name.
- An occurrence is under a pattern if it's under at least one service that the pattern matches. So it's under `*` unless its chain begins at a root.
- It's *kept* if it's under every `--under` and no `--not-under`, and one service can satisfy several of them. Every figure, sample, title and example goes by the kept ones alone, as do rules 1 and 4.
- `count`'s line shows each `--under` and then each `--not-under`, as written and in the order given, and twice if it was given twice.
- Their value is exactly one name or pattern, so even a space or a comma beside it is a wrong command line.
- Each name or pattern in those options that matches no service gets one warning, after the chain's. So does a name that as a pattern would have matched another service too. With chains on standard input, it comes once, before any answer. An unknown `zip*` in both the chain and an option gets two, one as a name and one as a pattern.
- `blame` and `upstream` have rows for services, and none for a pattern.
- `upstream`'s rows go by most excess and then by name. The best lead is the first, listed or not, with enough trees, an excess of at least 1, and at least twice the failure rate of the other occurrences. Both go by exact values, so an excess that's printed as `1.0` may be too little.
- An excess is printed with halves rounded away from zero, and never as `-0.0`.
