# callpath

Stores millions of request trees in an XBW transform, and counts any chain of service calls, wherever in a tree it begins. It also shows trees that have the chain, and says which earlier caller is behind its failures.

Build it with `stet build -o callpath`.

## Using it
Write one tree on each line. A service's calls follow it in parentheses, in order, and `!` marks a call that failed. A chain is a list of services, each of which directly calls the next.

    $ head -2 demo/shop.trees
    web(auth cart(db db) pay(bank))
    web(auth cart(cache db!) search(db))

    $ ./callpath build demo/shop.trees -o shop.xbw
    10 trees, 55 calls, 11 services

    $ ./callpath count shop.xbw cart db
    cart db: 17 found, 6 failed (35.29%)

    $ ./callpath blame shop.xbw cart db --min-samples 4
    cart db: 17 found, 6 failed (35.29%)

    caller       found  failed     rate
    web             11       3   27.27%
    app              4       2   50.00%
    cron             1       1  100.00%  too few samples
    (no caller)      1       0    0.00%

    most failures: web, with 11 found, 3 failed (27.27%)
    likeliest trouble: app, with 4 found, 2 failed (50.00%)

    $ ./callpath examples shop.xbw pay bank -n 2
    4: web(cart(db db db) pay!(bank!))
    6: app(cart(db db!) pay(bank))

    $ ./callpath trees shop.xbw 7
    cron(cart(db!) mail)

| Command | What it does |
|-|-|
| `build TREES -o INDEX` | Indexes a file, or standard input if TREES is `-`. |
| `count INDEX SERVICE...` | Counts a chain, and how often its last call failed. With no services, it reads a chain from each line of standard input. |
| `blame INDEX SERVICE...` | Splits those counts by the service that called the chain, or with `--back N`, the one N calls above it. The likeliest trouble has the highest failure rate among callers with at least `--min-samples` occurrences (30). `-n` sets how many callers are listed (10). |
| `examples INDEX SERVICE...` | Prints `-n` different trees that have the chain (3), with their numbers. Those where it failed come first. |
| `trees INDEX NUMBER...` | Rebuilds trees, numbered from 1 in the order of the input. With no numbers, it prints them all. |

It exits with 2 for a wrong command line, and 1 for a bad line, a damaged index or a file that it can't use. NOTES.md has the finer rules.

## How it works
All the calls are sorted by the chain of callers above them, so every occurrence of a chain lies in one stretch. The index keeps only each call's label, in a wavelet matrix, two bits of shape and one for failure. Going from one service of a chain to the next takes a few rank and select operations, however many trees there are. Start reading at src/v1/xbw.stet. src/v1/index_file.stet has the file's format.

These times are from four cores, for 5 million generated trees with 216 million calls to 200 services (2.6 GB of text):

| | Time | Memory |
|-|-|-|
| `build`, which writes 297 MB, or 11 bits a call | 8 s | 2.2 GB |
| One `count`, `blame` or `examples` | 0.08 s | 380 MB |
| `count` of a million chains of four services | 3.3 s | 380 MB |
| `trees`, all of them | 16 s | 430 MB |

Each run reads and checks the whole index, which is nearly all of a single query's time. `blame` also takes a search for each distinct chain of callers. Trees that share few paths cost more to build: a million with random services, and 43 million calls, took 10 s and 3.5 GB.

## What's proved, and what's tested
Proved:
- Given each caller's counts, the one that's chosen as the likeliest trouble has enough samples and at least one failure, and no other with enough samples has a higher failure rate. One is chosen whenever any qualifies.
- Given those counts, no caller has more failures than the one that's chosen for the most, and one is chosen whenever any has failed.
- Only `build` changes a file, and only after it has read all the trees without an error.

Working out the callers' counts and printing the choice are only tested, as is everything else:
- Counts, callers and examples are compared with a plain walk over generated trees, and rebuilt trees with the originals. test/large.sh does so for two million trees, and tries one that's a million calls deep.
- A build that's killed, loses power or meets a failing disk leaves the old index or the new one, and a build never replaces a file of trees.
- A small index is refused with any one bit flipped, or cut to any length.

An index's size, checksum and header are checked each time that it's read. The checksum catches accidents, but not a forgery.
