# callpath

callpath helps you find what's behind failing calls between services. You give it millions of requests, each written as a tree of calls. It counts any chain of calls wherever in a tree that begins, names the services above the chain that go with its failures, and shows you their requests.

## From a file of trees to a lead
Build the program with `stet build -o callpath`, and run these examples from this folder.

**1. Write one tree on each line.** A service's calls follow it in parentheses, in order, and `!` marks a call that failed. In the first tree here, `web` called `ads` and then `cart`.

    $ head -3 demo/ads.trees
    web(ads(cart(db!)) cart(db))
    app(ads(rank(cart(db!))) pay(db))
    app(ads(ads(db!)) cart(db))

**2. Build an index,** which all the other commands read.

    $ ./callpath build demo/ads.trees -o ads.xbw
    9 trees, 45 calls, 9 services

**3. Count the calls that worry you.** A *chain* is one or more services, each of which directly calls the next. Each place where it's found is an *occurrence*, and an occurrence has failed if its last call did.

    $ ./callpath count ads.xbw cart db
    cart db: 8 found, 2 failed (25.00%)

**4. Ask for a lead.** An occurrence is *under* every service that's above the chain's first call, up to the root. `upstream` has a row for each of those services, so its rows overlap.

    $ ./callpath upstream ads.xbw db --min-samples 3 -n 3
    db: 19 found, 8 failed (42.11%)

    service  found  failed     rate  elsewhere  excess
    cron         4       4  100.00%     26.67%     2.3  too few samples (1 tree)
    ads          4       3   75.00%     33.33%     1.3
    rank         1       1  100.00%     38.89%     0.6  too few samples (1 tree)
    (5 more)

    best lead: ads, with 4 found, 3 failed (75.00%)

`elsewhere` is the failure rate of the other occurrences, and `excess` is how many more failures the service has than the first line's rate would give it. Rows go by most excess, and then by name. A *sample* is one tree, so a request with many retries counts once.

The best lead is the first service, listed or not, that has at least `--min-samples` samples, an excess of at least 1, and a rate at least twice its `elsewhere`. It's a place to look, and not a cause. It can be chance, or a service that only shares its requests with the cause.

**5. Look at the lead's requests.** Each is printed with its number, and those where the chain failed come first.

    $ ./callpath examples ads.xbw db --under ads -n 2
    1: web(ads(cart(db!)) cart(db))
    3: app(ads(ads(db!)) cart(db))

**6. Set the lead aside,** and see whether there's another.

    $ ./callpath upstream ads.xbw db --not-under ads --min-samples 3 -n 1
    db (not under ads): 15 found, 5 failed (33.33%)

    service  found  failed     rate  elsewhere  excess
    cron         4       4  100.00%      9.09%     2.7  too few samples (1 tree)
    (5 more)

    best lead: none

### The commands
| Command | What it does |
|-|-|
| `build TREES -o INDEX` | It indexes a file, or standard input if TREES is `-`. It refuses input that has no trees, and only replaces an index or an empty file. |
| `count INDEX SERVICE...` | It counts a chain. With no services, it reads a chain from each line of standard input. |
| `upstream INDEX SERVICE...` | It ranks the services above a chain. `--min-samples` is 30 unless you set it, and `-n`, the number of rows, is 10. |
| `blame INDEX SERVICE...` | It splits a chain's count by its direct caller, or with `--back N`, by the service N calls above it. Occurrences too near a root go under `(no caller)`. It names the caller with the most failures, and the *likeliest trouble*, which has the highest failure rate among those with enough samples. It takes `--min-samples` and `-n` as `upstream` does. |
| `examples INDEX SERVICE...` | It prints different trees that have the chain, and `-n` is 3 unless you set it. |
| `trees INDEX NUMBER...` | It prints trees, which are numbered from 1 in the order of the input. With no numbers, it prints them all. |

For example, `blame` shows who called `cart` when its calls to `db` failed:

    $ ./callpath build demo/shop.trees -o shop.xbw
    10 trees, 55 calls, 11 services

    $ ./callpath blame shop.xbw cart db --min-samples 3
    cart db: 17 found, 6 failed (35.29%)

    caller       found  failed     rate
    web             11       3   27.27%
    app              4       2   50.00%
    cron             1       1  100.00%  too few samples (1 tree)
    (no caller)      1       0    0.00%

    most failures: web, with 11 found, 3 failed (27.27%)
    likeliest trouble: app, with 4 found, 2 failed (50.00%)

The program exits with 2 for a wrong command line, and with 1 for bad or empty input, a damaged index or a file that it can't use. NOTES.md has the finer rules.

### Keeping to some services
`count`, `upstream`, `blame` and `examples` take `--under` and `--not-under` any number of times. An occurrence is *kept* if it's under every `--under` and no `--not-under`, and the whole answer goes by the kept ones alone.

A value that ends in `*` is a *pattern*. It matches every service whose name begins with what comes before that `*`, and an occurrence is under it if it's under any of them. Put it in quotes, to keep it from the shell.

    $ ./callpath build demo/families.trees -o families.xbw
    8 trees, 36 calls, 12 services

    $ ./callpath count families.xbw db --under 'ads-*'
    db (under ads-*): 5 found, 3 failed (60.00%)

Any other `*`, and any in a chain, is part of a name. If a service is really named `GET/*`, then that value means it alone, and you get a warning if the pattern would have matched others. A value that matches no service gets a warning too, and nothing is under it.

## What's proved, and what's only tested
What's *proved* holds for every input. What's *checked* is looked at whenever the program runs, and gives an error if it's wrong. What's *only tested* has been tried on many inputs, mostly against a plain walk over the trees. The numbers are those of the rules in NOTES.md.

The proofs are about the answers that you get. It's only tested that a good index gets an answer at all, that the command line is read correctly, and that percentages and the layout of tables are right. Indexes in the older file format are only tested too.

**Counts (rules 1 and 2).** It's proved that `count`, without `--under` or `--not-under`, prints what a visit to every stored call would find, matching only direct calls in your order. That assumes that the index was built correctly and doesn't change while it's read. Small parts of a build are proved, but it's only tested that the whole index is correct for your trees. For chains on standard input, the search is proved, and reading and printing their lines are only tested.

**Getting trees back (rule 3).** It's only tested that a tree comes back as it went in, though some steps are proved. It's proved that a number past either limit on printing every tree is refused, and never wraps around.

**The best lead (rule 9).** Given each service's counts, it's proved that the ranking is in order, that an excess is rounded correctly, and that the lead is the first service that qualifies, or `none` just if none does. Finding all the services and counting their occurrences and samples are only tested. It's checked that the first line agrees with `count`.

**The likeliest trouble (rule 4).** Given each caller's counts, it's proved that the one that's named has a failure and enough samples, and that no other with enough has a higher rate. It's also proved that the caller with the most failures is right, that each is named whenever any caller qualifies, and that the rows add up to the first line. Finding, counting and ordering the callers are only tested. It's checked that the first line agrees with `count`.

**`--under` and `--not-under` (rule 8).** It's proved that a pattern matches the right services, and that a name, once it's found, matches that service alone. Given who called whom, the step that decides what's kept is proved too. Finding the name and counting what's kept are only tested, so no number that's printed with these options is proved. It's also only tested that an occurrence counts once, and that the two options add up to the whole.

**Examples (rule 5).** It's proved that no tree's number is printed twice, however many you ask for, and that no more trees are chosen than you asked for. It's checked that each tree has an occurrence that's kept, before any is printed. It's only tested that this check is right, that each tree is the one that went in under its number, and that none is missed.

**Bad input (rule 6).** It's checked that an index has the right size and checksum, and it's proved that none opens without that check. Except in the older format, it's also checked that its size and time don't change while it's read. That catches accidents, but not a forgery or a later write that keeps the size and time. Working out the checksum and noticing a bad line are only tested.

**Your files (rules 7 and 10).** It's proved that only `build` changes a file, and only after reading all its input without an error, for an index with at least one tree. It's proved that it first makes sure that any plain file there is empty or starts as an index does, that it looks again just before replacing it, and that it reports no failure once it has saved. It's only tested that no file of trees starts as an index does, that a growing log gives only whole trees, and that a crash or a failing disk leaves the old index or the new one.

## Limits and costs
- A log may grow during a build, which indexes the trees that it had at the start. If a named file's last line could still go on, as `checko` could, the build waits a second, and leaves the line out if the file grows. A writer that pauses for longer within a line can still cause a false tree or a bad line.
- Standard input is taken as it stands. Input that's cut at a line's end or within a root's name looks whole, so if its sender dies there, what it had sent replaces the index.
- Trees that another program puts at the output in a build's last moment, after its second look, are replaced. If the disk fails in that moment, the new index may be there despite the error.
- Printing every tree needs fewer than 2^29 different pairs of caller and callee, counting one for each service that's ever a root. It also needs at most 2^32 - 2 calls in each batch of up to 16,384 neighboring trees. Past either limit it stops with an error, having printed only whole trees in order. Getting near either takes over 20 GB of memory, so the tests use lower limits. `examples` and trees that you ask for by number have neither limit.
- An index in the older format gives the same answers, but no speed is promised for it, so build it again. For the trees below, `count` took 0.1 s and 430 MB, and `upstream` took 14 s and 580 MB.

The program is tuned for services that each call a few others. Every run reads the whole index to check it. `upstream`, `--under` and `--not-under` also take up to 0.2 s and 100 MB for each million different paths from a root, even for a rare chain. Each further `--under` adds 3 ms for each million, and a pattern costs about the same as a name. Counting samples uses one core, at up to 2 µs for each call between an occurrence and its root. Chains that arrive together on standard input share work, so send them without waiting for each answer.

These times are from four cores. Unless a row says otherwise, they're for bench/load.sh's 3 million trees, with 222 million calls to 500 services by 1.3 million paths.

| Job | Time | Memory |
|-|-|-|
| `build`, from 3.2 GB of text to a 157 MB index | 1.2 s | 365 MB |
| One `count`, `blame` or `examples` | 7 to 11 ms | 10 MB |
| One `upstream`, or a question with `--under` or `--not-under` | up to 0.4 s | 130 MB |
| `count` of a million chains | 0.3 s, or 18 s with `--not-under` | up to 245 MB |
| `trees`, all of them | 0.8 s | 280 MB |
| `examples` of 1.7 million trees | 8 s | 600 MB |
| `blame` and `upstream` with `--min-samples 100000` | up to 4 s and 16 s | 27 MB and 370 MB |
| `build` of 300,000 trees whose 500 services call at random | 1.6 s | 430 MB |
| One `count` among a million services that call at random | 0.16 s | 245 MB |
| `count --under` of 3,000 services behind a proxy, in 2 million trees | 0.5 s | 270 MB |
| `upstream` on a tree a million calls deep | 2 to 15 s | up to 560 MB |
| `blame` far back, over ten million paths | 1 to 2 s | 245 MB |
| `blame` on a tree that has the chain by 4 million paths | 11 s | |
| `blame` on 100,000 callers with too few samples | 5 s, or 19 s to list them all | |
| `blame --min-samples 100000` on 50,000 trees 200 calls deep | 41 s | |
| `upstream` and `blame` on 24 trees of 40,000 requests each | up to 10 s and 26 s | |
| `examples` on those trees | 3 to 6 s for each | |

## Finding your way in the code
The index is an XBW transform. It sorts all the calls by the chain of callers above them, so a chain's occurrences lie in one stretch, which is found without visiting them.

| To read about | Start at |
|-|-|
| The commands | src/main.stet and src/questions.stet |
| The transform, and the file | src/index/catalog.stet and src/index/frame.stet |
| Finding a chain, and what that's proved against | src/index/stretches.stet and src/index/meaning.stet |
| Counting samples | src/census.stet |
| `--under` and `--not-under` | src/filters.stet and src/sieves.stet |
| `upstream` | src/routes.stet and src/leads.stet |
| The two ways to find examples | src/examples.stet |
| Building | src/build/input.stet and src/build/transform.stet |
| Visiting every tree | src/listing/listing.stet |
| The older, first format, which is also the tests' plain version | src/v1/xbw.stet |
| Tests of whole commands | src/end_to_end/, and test/ for large inputs |
