# Notes

## Rules that must always hold
1. A chain's count and failures are what I'd get by walking every tree that I put in, wherever in a tree the chain begins.
2. A chain matches only direct calls, in the order that I gave.
3. I can get any tree back, with its children in order and its failures marked.
4. A caller is never named as the likeliest trouble unless the chain is under it in at least `--min-samples` different trees, and no caller with that many has a higher failure rate. Nor is one that never failed.
5. Every example that I'm shown is one of my trees, and has an occurrence of the chain that's kept.
6. A bad line or a damaged index gets me an error, never a wrong number.
7. A build that fails, or is given no trees, leaves my files as they were, and no command overwrites my trees.
8. An occurrence counts exactly once for each service or pattern that it's under, however many of the calls above it match, and for no other. So whatever a service is named, its row in `upstream` agrees with `--under` that name, and `--under` and `--not-under` it add up to the whole.
9. A service with fewer than `--min-samples` different trees is never the best lead.
10. A log that keeps growing gives only whole trees that were written, and loses none that was there when the build began.

## Other rules
These are the ones that neither SPEC.md nor README.md gives.

### Names and lines
- A name is any UTF-8 without spaces, commas, parentheses, `!`, control characters or marks that change the direction of text. Names are compared byte for byte. One that begins with `-` needs `--` before it on a command line, or `=` as an option's value, as in `--under=-x`.
- Commas count as spaces, `a()` is `a`, and a byte-order mark at the start of a tree's line is skipped. Trees are rebuilt with single spaces.
- Blank lines are skipped and get no number, so in a file with none, a tree's number is its line's.
- The first bad line stops a build, with its line and its column in bytes. The first bad chain on standard input stops `count`.
- On standard input, `count` skips a line of only commas and spaces, or of only white space, and still counts it in an error's line number. A form feed is white space, but it makes any other line bad, even one of commas. A byte-order mark is skipped only at the start of the first line.

### Building
- The same trees always give the same bytes. An index can't be added to, so build it again.
- A build looks at its output before it reads any trees, so if both are wrong, it reports the output.
- A build that has saved its index, and can't print its summary, only warns.
- If bytes that a build has read are cut off or changed before it has read the rest, it stops with an error.
- A last line *could still go on* if it has no line feed, and more bytes could make it a tree that it isn't yet. That takes in `cron`, `cron!`, `cron ` and a character that's cut short. For rule 10, such a line isn't yet a tree: it's left out if the log grows at all, even by its line feed, and the next build has it.
- A build doesn't wait for a tree whose last `)` is there, a line that's bad whatever follows, a blank line or an empty file.

### Answering
- Occurrences may overlap: `a(a(a))` has `a a` twice. A failure isn't passed up or down a tree.
- A chain with a service that no tree has is found 0 times. That gets a warning on standard error, and isn't a failure.
- A command that finds damage while it answers stops with an error, and doesn't print that answer. Damage is an answer that fails one of README.md's checks, or an index that's written over meanwhile, as by `cp`. A build replaces the file whole, so it disturbs no reader.
- Examples are the first that the index's order gives, and not a random choice or the earliest trees.

### `blame` and `upstream`
- A tree is one sample for each caller that has the chain under it at that distance, however often and by whatever paths, failed or not. Two lines with the same text are two trees.
- Callers are listed by most failures and then by name, and a tie for either title goes to the first of them. Both are chosen from all the callers, listed or not.
- The caller with the most failures is given however few samples it has, as that's a count and not a judgment.
- `(no caller)` never gets a title, and neither it nor `(N more)` is ever marked. The number in a mark, such as `too few samples (1000 trees)`, has no commas.
- The ranking and the best lead go by exact values, so an excess that's printed as `1.0` may be too little. Halves are rounded away from zero, and `-0.0` is never printed.

### `--under` and `--not-under`
- A value is exactly one name or pattern, so even a space or a comma beside it is a wrong command line. One service can satisfy several values.
- `count`'s line shows each `--under` and then each `--not-under`, as written and in the order given, and twice if it was given twice.
- Each value's warning comes once, after the chain's. With chains on standard input, it comes before any answer. An unknown `zip*` in both the chain and an option gets two, one as a name and one as a pattern.
