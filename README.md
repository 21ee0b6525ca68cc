# callpath

Stores millions of request trees in an XBW transform, and counts any chain of service calls, wherever in a tree it begins. It also shows trees that have the chain, and says which earlier caller is behind its failures, at one distance or at any.

Build it with `stet build -o callpath`.

## Using it
Write one tree on each line. A service's calls follow it in parentheses, in order, and `!` marks a call that failed. A chain is a list of services, each of which directly calls the next.

    $ head -2 demo/shop.trees
    web(auth cart(db db) pay(bank))
    web(auth cart(cache db!) search(db))

    $ ./callpath build demo/shop.trees -o shop.xbw
    10 trees, 55 calls, 11 services

    $ ./callpath count shop.xbw cart db
    cart db: 17 found, 6 failed (35.29%)

    $ ./callpath blame shop.xbw cart db --min-samples 3
    cart db: 17 found, 6 failed (35.29%)

    caller       found  failed     rate
    web             11       3   27.27%
    app              4       2   50.00%
    cron             1       1  100.00%  too few samples (1 tree)
    (no caller)      1       0    0.00%

    most failures: web, with 11 found, 3 failed (27.27%)
    likeliest trouble: app, with 4 found, 2 failed (50.00%)

    $ ./callpath examples shop.xbw pay bank -n 2
    4: web(cart(db db db) pay!(bank!))
    6: app(cart(db db!) pay(bank))

    $ ./callpath trees shop.xbw 7
    cron(cart(db!) mail)

| Command | What it does |
|-|-|
| `build TREES -o INDEX` | Indexes a file, or standard input if TREES is `-`. |
| `count INDEX SERVICE...` | Counts a chain, and how often its last call failed. With no services, it reads a chain from each line of standard input. |
| `blame INDEX SERVICE...` | Splits those counts by the service that called the chain, or with `--back N`, the one N calls above it. The likeliest trouble has the highest failure rate among callers that have the chain under them in at least `--min-samples` different trees (30). `-n` sets how many callers are listed (10), and each of those with too few trees is marked with its number. |
| `upstream INDEX SERVICE...` | Ranks the services that are anywhere above the chain, and names the best lead, as below. It takes `--min-samples` (30) and `-n` (10), as `blame` does. |
| `examples INDEX SERVICE...` | Prints `-n` different trees that have the chain (3), with their numbers. Those where it failed come first. |
| `trees INDEX NUMBER...` | Rebuilds trees, numbered from 1 in the order of the input. With no numbers, it prints them all. |

It exits with 2 for a wrong command line, and 1 for a bad line, a damaged index or a file that it can't use. NOTES.md has the finer rules.

A build whose input is empty, or has only blank lines, exits with 1 and leaves the output alone. But input that's cut at a line's end, or within a root's name, can't be told from whole input, so it's still indexed. If the program that feeds `build -` dies at such a place, what it had sent replaces the index.

A log may grow during a build, which indexes the trees that it had at the start. If a named file ends in a line that could still go on, such as `checko` or `checkout(d`, the build allows it a second to grow. If it grows, that line is left out, as later ones are. If not, it's taken as it stands. So a writer that pauses for longer than a second, partway through a line, can still cause a tree that was never written, or a bad line. Standard input is always taken as it stands.

Printing all the trees has two limits, and stops with an error past either: fewer than 2^29 different pairs of caller and callee, and at most 2^32 - 2 calls in one batch of neighboring trees. Getting near either takes over 20 GB of memory. Trees that are asked for by number have neither limit.

## Finding a lead, and setting it aside
An occurrence is *under* every service between the chain's first call and the root. Here `ads` is one, two or three calls above `db`, so no one run of `blame` shows all of its failures:

    $ ./callpath build demo/ads.trees -o ads.xbw
    9 trees, 45 calls, 9 services

    $ ./callpath upstream ads.xbw db --min-samples 3 -n 3
    db: 19 found, 8 failed (42.11%)

    service  found  failed     rate  elsewhere  excess
    cron         4       4  100.00%     26.67%     2.3  too few samples (1 tree)
    ads          4       3   75.00%     33.33%     1.3
    rank         1       1  100.00%     38.89%     0.6  too few samples (1 tree)
    (5 more)

    best lead: ads, with 4 found, 3 failed (75.00%)

Rows overlap, as an occurrence counts once for each service above it. `elsewhere` is the failure rate of the other occurrences, and `excess` is how many more failures the service has than the first line's rate would give it. The best lead is the first service, listed or not, that has at least `--min-samples` different trees, an excess of at least 1, and a rate at least twice its `elsewhere`.

`count`, `blame`, `examples` and `upstream` take `--under SERVICE` and `--not-under SERVICE`, any number of times. They then answer as if there were only the occurrences that are under every `--under` and no `--not-under`. So you can see the lead's requests, and then what's left without it:

    $ ./callpath examples ads.xbw db --under ads -n 2
    1: web(ads(cart(db!)) cart(db))
    3: app(ads(ads(db!)) cart(db))

    $ ./callpath upstream ads.xbw db --not-under ads --min-samples 3 -n 2
    db (not under ads): 15 found, 5 failed (33.33%)

    service  found  failed     rate  elsewhere  excess
    cron         4       4  100.00%      9.09%     2.7  too few samples (1 tree)
    pay          3       1   33.33%     33.33%     0.0
    (4 more)

    best lead: none

A lead is a place to look, and not a cause. It can be chance: among hundreds of services, some will have a few more failures than their share even if calls fail at random. Or it can be a service that only shares its requests with the cause, such as one that calls it or is called by it.

## A family of services
A value of `--under` or `--not-under` that ends in `*` is a pattern. It matches every service whose name begins with what comes before that `*`, byte for byte, so `*` alone matches them all. Put it in quotes, or the shell may replace it with files' names.

    $ ./callpath build demo/families.trees -o families.xbw
    8 trees, 36 calls, 12 services

    $ ./callpath count families.xbw db --under 'ads-*'
    db (under ads-*): 5 found, 3 failed (60.00%)

    $ ./callpath count families.xbw db --under web --not-under 'ads*'
    db (under web, not under ads*): 4 found, 1 failed (25.00%)

An occurrence is under a pattern if it's under at least one of those services, and counts once even if it's under several. `blame` and `upstream` still have a row for each service. A pattern that matches no service gets a warning, and nothing is under it. There are no other wildcards: `'*-v1'` is a name, and so is `'ads*'` in a chain.

A service whose own name ends in `*` hides that pattern. If the index has a service named `GET/*`, then `--under 'GET/*'` means that one alone, and the same goes for `*`. You get a warning if the pattern would have matched another service too.

## How it works
All the calls are sorted by the chain of callers above them, so every occurrence of a chain lies in one stretch. For each call the index keeps a label and at most two bits of shape. The label only says which of its caller's callees it is, so it takes three or four bits in a typical fleet. Beside those are a list of the failures, and directories of counts: one for each 2,048 calls, and one for each distinct path of callers. Going from one service of a chain to the next takes two binary searches in a directory, and never visits the chain's occurrences.

The index doesn't say which tree a call is in, so `blame` counts a caller's trees by climbing from its occurrences to their roots, until it has `--min-samples` of them. It only does that for callers that are listed, or that could be the likeliest trouble.

Which services are above a call depends only on its path of callers. So `upstream`, `--under` and `--not-under` read every distinct path into memory, and work on those and not on the occurrences. `upstream` counts trees by climbing too, for the services that are listed or could be the best lead.

`examples` climbs to a few trees, and rebuilds each alone. If that's on course to take longer than visiting every tree, it does that instead, and picks the same ones.

| To read about | Start at |
|-|-|
| The transform, and the file | src/index/catalog.stet and src/index/frame.stet |
| What an index means, which the search is proved against | src/index/meaning.stet |
| Finding a chain | src/index/stretches.stet |
| Counting a caller's trees | src/census.stet |
| `--under` and `--not-under` | src/paths.stet and src/sieves.stet |
| `upstream` | src/routes.stet and src/leads.stet |
| Building | src/build/input.stet and src/build/transform.stet |
| Printing every tree | src/listing/stages.stet |
| Picking many examples | src/listing/picks.stet |
| The first format, which still opens and is the tests' plain version | src/v1/xbw.stet |

These times are from bench/load.sh on four cores, for 3 million trees with 222 million calls to 500 services (3.2 GB of text):

| | Time | Memory | With the first format |
|-|-|-|-|
| `build`, which writes 157 MB, or under 6 bits a call | 1.2 s | 365 MB | 34 s, 2.7 GB |
| One `count` | 7 ms | 4 MB | 0.10 s, 430 MB |
| One `blame` | 8 ms | 10 MB | 0.12 s, 430 MB |
| One `blame --min-samples 100000`, on average | 0.4 s | 27 MB | 0.8 s, 435 MB |
| The slowest of those, on a chain that's found a million times | 4 s | 27 MB | 8 s, 435 MB |
| One `examples` | 11 ms | 10 MB | 0.12 s, 430 MB |
| `examples` of all 1.7 million trees that have the commonest chain (3.1 GB) | 8 s | 600 MB | |
| `count` of a million chains | 0.28 s | 165 MB | 8.8 s, 430 MB |
| `trees`, all of them, to /dev/null | 0.8 s | 280 MB | 26 s, 520 MB |

Each run reads and checks the whole index, which is most of a single query's time. An index in the first format is no faster than it was, so build it again.

It's tuned for services that each call a few others. Where 500 services call each other at random, 300,000 trees took 1.6 s and 430 MB to build. Each run also loads a table of every caller and callee, so with a million services calling at random, a query takes 0.16 s and 245 MB, which is five times what the first format took. To look far back from a common chain, `blame` holds every distinct path of callers in memory. With ten million of those, it takes 1 to 2 s and 245 MB.

Counting trees uses one core, and takes up to 2 µs for each call that's climbed. Retries and batches that repeat a path are skipped, so a request with 20 million retries adds no time. These are slow:

| `blame` on | Time |
|-|-|
| One tree that has the chain by 4 million different paths | 11 s |
| 100,000 callers, most of which have over 30 occurrences in under 30 trees | 5 s |
| 100,000 callers, with `-n` set to list them all | 19 s |
| 50,000 trees that are 200 calls deep, with a floor of 100,000 | 41 s |

So are very large batch trees, even with the default floor. Under 24 jobs of 40,000 requests each, `upstream` took 4 to 10 s and `blame` 26 s. `examples` takes 3 to 6 s for each such tree that it prints.

`upstream` and the two options take time and memory by the index's distinct paths, even for a rare chain: up to about 0.2 s and 100 MB for each million. The benchmark's trees have 1.3 million. Without the options, the other commands pay none of that.

| On the benchmark's trees | Time | Memory |
|-|-|-|
| One `upstream`, on average | 0.06 s | 60 MB |
| `upstream` on the commonest chain, which is found 11 million times | 0.2 to 0.4 s | 130 MB |
| `count`, `blame` or `examples` on that chain, with `--not-under` | 0.05 to 0.35 s | 80 MB |
| Any of the four on that chain, with a pattern that matches up to all 500 services | up to 0.3 s | 130 MB |
| `upstream --min-samples 100000` on that chain | 16 s | 370 MB |
| `count --not-under` of a million chains | 18 s | 245 MB |
| `upstream`, or a question with either option, in the first format | 14 s | 580 MB |

| `upstream` on | Time | Memory |
|-|-|-|
| 3 million trees of 60 services that call at random, by 6 million paths | 0.7 to 1.1 s | 350 MB |
| A tree that's a million calls deep | 2 to 6 s | 190 to 560 MB |
| The same, through a million services whose names are in random order | 15 s | 560 MB |

Each further `--under` is one more pass over the paths, at about 3 ms for each million. A pattern is one such pass, however many services it matches, so it takes about as long as a name in either format.

Chains that arrive together on standard input share the work if they end on the same paths, as they do behind a proxy. With 2 million trees of 3,000 services and `proxy` between each caller and callee, counting every service with either option takes 0.5 s and 270 MB. A program that waits for each answer before it sends the next chain gets none of that sharing.

## What's proved, and what's tested
The numbers are those of the rules in NOTES.md. The proofs are about the answers that are given. These are only tested, for every rule:
- that a good index gets an answer, and not an error
- reading the command line, and working out percentages
- opening or searching an index in the first format.

**Counts (rules 1 and 2).** An index is *sound* if its directories agree with its calls' labels and are in order, as src/index/meaning.stet defines. Opening an index doesn't check that. The proof also takes the directories' word for who called whom.
- Proved, without `--under` or `--not-under`: in a sound index that doesn't change while it's read, a chain's count and failures are what a visit to every stored call would give, matching only direct calls in the given order, wherever the chain begins. For one chain, that goes from its names to the numbers that `count` prints. For chains on standard input, it covers the search, and reading their lines and writing the answers are only tested.
- Proved of parts of a build: the parser's fast path finds the start of every name, counts every line, and never takes one remembered spelling for another. In the compact form that a build keeps in memory, a call reads back as it was written, and the end of a subtree is found. Packing labels and numbers loses no bit of them.
- Only tested: that a build as a whole writes a sound index of the trees that it was given. That takes in noticing a file that's written over during the build, leaving out a line that's still being written (rule 10), the rest of the parser, gathering and sorting the calls, and filling the directories.

**Getting trees back (rule 3)** is only tested as a whole.
- Proved of its parts: unpacking gives the labels and shape bits that were packed. In printing every tree, the table that turns labels into services is right. Given where a call's children start, they're all taken, in their stored order, if its service has at most 32 callees. A count past either of the two limits is refused, and never wraps around.
- Tests reach those limits by lowering them. By hand, a real batch of 2^32 - 1 calls was refused. One call fewer, or 2^29 pairs, takes more than the 24 GB that there was to try it in.

**Blame (rule 4).**
- Proved, given each caller's counts: the one that's printed as the likeliest trouble has a failure, and its trees were counted and came to at least `--min-samples`. Any caller with a higher failure rate either was counted and had fewer, or has fewer occurrences than that. No caller has more failures than the one that's printed for the most. Each is printed whenever any caller qualifies, and a tie goes to the first. The table's rows add up to the first line, however few callers are listed.
- Checked on every call: that first line has the numbers that `count` gives. If not, it's an error.
- Only tested: that each occurrence is put under the right caller, counting a caller's different trees, the callers' order, and laying out and marking the table.

**Being under a service or a pattern (rule 8)** is only tested as a whole, against a walk.
- Proved, given the index's names: a value that's found among them matches the service with that name alone, however it ends. It's only tested that a name that's there is found. Any other value that ends in `*` matches just the services that begin with what comes before that, and the rest match no service of another name.
- Proved, given the index's paths of callers and the services that each option matches: a path passes just if it has a service of every `--under`, at any distance, and none of any `--not-under`.
- Proved, given where a chain ends and how long it is: a place where it ends is kept, once, just if the path above the chain's first call passes.
- Proved of one step in `upstream`: merging the groups of occurrences that are under a service loses none, adds none and leaves none twice.
- Checked on every call: `upstream`'s first line has the numbers that `count` gives. If not, it's an error.
- Only tested: that each of those steps is given the right things, and counting the occurrences from what they return. So no number that's printed with `--under` or `--not-under`, or in a row of `upstream`, is proved. Nor is it proved that a row agrees with `--under`, that `--under` and `--not-under` add up to the whole, or that a pattern counts an occurrence once.

**The best lead (rule 9).**
- Proved, going by the counts in the ranking: it's in order of exact excess and then of name. The service that's printed as the best lead has at least `--min-samples` trees, an excess of at least 1, and at least twice the rate elsewhere. So it has a failure, and isn't above every occurrence. No earlier service in the ranking qualifies, and `none` is only printed if none there does. An excess is rounded to the nearest tenth, with halves away from zero.
- Only tested: that the ranking has every service that's above the chain, and so that no lead is missed. So are counting a service's different trees, and writing and marking the table.

**Examples (rule 5).**
- Checked on every call: each tree has an occurrence of the chain that's kept, going by the line that's about to be printed. If not, it's an error.
- Proved: the search picks no more trees than were asked for. When it climbs to them, it picks none twice.
- Only tested: that check itself, that each is the tree that went in under its number, and that none is missed. So is that visiting every tree, for many examples, prints the same ones as climbing, each once.

**Bad input (rule 6).**
- Proved: an index only opens if its size and the checksum that's worked out for it are those at its end, and its table of contents has its names and pairs in order, with none twice.
- Checked on every run: those, and in the second format, that the file's size and time don't change while it's read. The checksum catches accidents, but not a forgery, or a later write that keeps the size and time.
- Only tested: that a bad line is noticed, and working out the checksum. A small index is refused with any one bit flipped, or cut to any length. With a byte changed and its checksum made to agree, it's refused or answered, and doesn't crash the program.

**Files (rule 7).**
- Proved: only `build` changes a file, and only after reading the trees has ended without an error, and only if the new index has at least one tree. It checks the output before it saves, and again once the new index is written and about to take its place. A plain file passes that check only if it's empty, or starts with the seven bytes that an index does. Once the new index has been saved, the build reports no failure.
- Only tested: no file of trees starts with those seven bytes, blank lines count as no trees, and a build that's killed, loses power or meets a failing disk leaves the old index or the new one. It may be the new one even after an error, if the disk fails at the very end of the save.
- Not covered: trees that another program puts at the output after the last check, while the new index is being synced and renamed.

On generated trees, the tests compare what each command prints with a plain walk or with the originals, and the parser and the search with the first format's. test/shapes.sh compares each command with a walk on fleets of six shapes. test/large.sh tries each on two million trees, and on one that's a million calls deep. test/deep.sh looks upstream through a million different services, and matches them all with one pattern. test/mesh.sh times counts behind a proxy, test/incident.sh times a million examples, and both compare them with a walk. test/growing.sh builds from a log that a real writer is adding to.
