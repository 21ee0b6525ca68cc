# callpath

Stores millions of request trees in an XBW transform, and counts any chain of service calls, wherever in a tree it begins. It also shows trees that have the chain, and says which earlier caller is behind its failures.

Build it with `stet build -o callpath`.

## Using it
Write one tree on each line. A service's calls follow it in parentheses, in order, and `!` marks a call that failed. A chain is a list of services, each of which directly calls the next.

    $ head -2 demo/shop.trees
    web(auth cart(db db) pay(bank))
    web(auth cart(cache db!) search(db))

    $ ./callpath build demo/shop.trees -o shop.xbw
    10 trees, 55 calls, 11 services

    $ ./callpath count shop.xbw cart db
    cart db: 17 found, 6 failed (35.29%)

    $ ./callpath blame shop.xbw cart db --min-samples 4
    cart db: 17 found, 6 failed (35.29%)

    caller       found  failed     rate
    web             11       3   27.27%
    app              4       2   50.00%
    cron             1       1  100.00%  too few samples
    (no caller)      1       0    0.00%

    most failures: web, with 11 found, 3 failed (27.27%)
    likeliest trouble: app, with 4 found, 2 failed (50.00%)

    $ ./callpath examples shop.xbw pay bank -n 2
    4: web(cart(db db db) pay!(bank!))
    6: app(cart(db db!) pay(bank))

    $ ./callpath trees shop.xbw 7
    cron(cart(db!) mail)

| Command | What it does |
|-|-|
| `build TREES -o INDEX` | Indexes a file, or standard input if TREES is `-`. |
| `count INDEX SERVICE...` | Counts a chain, and how often its last call failed. With no services, it reads a chain from each line of standard input. |
| `blame INDEX SERVICE...` | Splits those counts by the service that called the chain, or with `--back N`, the one N calls above it. The likeliest trouble has the highest failure rate among callers with at least `--min-samples` occurrences (30). `-n` sets how many callers are listed (10). |
| `examples INDEX SERVICE...` | Prints `-n` different trees that have the chain (3), with their numbers. Those where it failed come first. |
| `trees INDEX NUMBER...` | Rebuilds trees, numbered from 1 in the order of the input. With no numbers, it prints them all. |

It exits with 2 for a wrong command line, and 1 for a bad line, a damaged index or a file that it can't use. NOTES.md has the finer rules.

## How it works
All the calls are sorted by the chain of callers above them, so every occurrence of a chain lies in one stretch. For each call the index keeps a label and at most two bits of shape. The label only says which of its caller's callees it is, so it takes three or four bits in a typical fleet. Beside those are a list of the failures, and directories of counts: one for each 2,048 calls, and one for each distinct path of callers. Going from one service of a chain to the next takes two binary searches in a directory, and never visits the chain's occurrences.

| To read about | Start at |
|-|-|
| The transform, and the file | src/index/catalog.stet and src/index/frame.stet |
| Finding a chain | src/index/stretches.stet |
| Building | src/build/input.stet and src/build/transform.stet |
| Printing every tree | src/listing/stages.stet |
| The first format, which still opens and is the tests' plain version | src/v1/xbw.stet |

These times are from bench/load.sh on four cores, for 3 million trees with 222 million calls to 500 services (3.2 GB of text):

| | Time | Memory | With the first format |
|-|-|-|-|
| `build`, which writes 157 MB, or under 6 bits a call | 1.2 s | 365 MB | 34 s, 2.7 GB |
| One `count` | 7 ms | 4 MB | 0.10 s, 430 MB |
| One `blame` | 8 ms | 5 MB | 0.12 s, 430 MB |
| One `examples` | 11 ms | 10 MB | 0.12 s, 430 MB |
| `count` of a million chains | 0.28 s | 165 MB | 8.8 s, 430 MB |
| `trees`, all of them, to /dev/null | 0.8 s | 280 MB | 26 s, 520 MB |

Each run reads and checks the whole index, which is most of a single query's time. An index in the first format is no faster than it was, so build it again.

It's tuned for services that each call a few others. Where 500 services call each other at random, 300,000 trees took 1.6 s and 430 MB to build. Each run also loads a table of every caller and callee, so with a million services calling at random, a query takes 0.16 s and 245 MB, which is five times what the first format took.

## What's proved, and what's tested
Proved:
- Given each caller's counts, the one that's chosen as the likeliest trouble has enough samples and at least one failure, and no other with enough samples has a higher failure rate. One is chosen whenever any qualifies.
- Given those counts, no caller has more failures than the one that's chosen for the most, and one is chosen whenever any has failed.
- Only `build` changes a file, and only after it has read all the trees without an error.

Working out the callers' counts and printing the choice are only tested, as is everything else:
- On generated trees, the parser, counts, callers and examples are compared with the first format's, whose answers are compared with a plain walk. Printed counts are compared with the walk too, and rebuilt trees with the originals. test/large.sh checks each command on two million trees, and tries one that's a million calls deep.
- A build that's killed, loses power or meets a failing disk leaves the old index or the new one, and a build never replaces a file of trees.
- A small index is refused with any one bit flipped, or cut to any length. With a byte changed and its checksum made to agree, it's refused or answered, and doesn't crash the program.

An index's size, the checksum of all of it, and its table of contents are checked each time that it's read. The checksum catches accidents, but not a forgery.
