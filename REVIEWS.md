# Reviews

## 2027-01-08: review after patterns were added

I found one bug, which is slowness, and no wrong answer, lost data or crash.

### Bug
**Counting every service with a pattern takes minutes in a fleet whose calls go through a proxy.** This writes 2 million trees of 3,000 services in six tiers, with `proxy` between each caller and callee, as in a service mesh. It also lists the services.

```python
from random import choice, random, randrange, seed
seed(1)
def name(n): return f"{'svc' if n % 5 else 'ads'}-{n}"
def call(n):
    if n >= 2500: return name(n) + "!" * (random() < .01)
    callees = [n // 500 * 500 + 500 + (7 * n + 31 * randrange(8)) % 500 for _ in range(choice([1, 2]))]
    return name(n) + "(" + " ".join(f"proxy({call(c)})" for c in callees) + ")"
with open("mesh", "w") as f: f.writelines(call(randrange(500)) + "\n" for _ in range(2_000_000))
with open("services", "w") as f: f.writelines(name(n) + "\n" for n in range(3000))
```

    callpath build mesh -o mesh.xbw
    callpath count mesh.xbw --under 'ads-*' < services

- **The right answer** is 3,000 lines within seconds. The build takes 3 s, and the same count without the option 0.04 s. With the option, all 20,000 chains of the form `CALLER proxy CALLEE` take 0.6 s, and I worked out the same 3,000 answers from those. README.md gives 18 s for a million chains with `--not-under`, and doesn't name this case as slow.
- **What it did:** it gave the right numbers after 103 s on four cores. `--not-under 'ads-*'` took as long, and a name, `--under ads-5`, took 13 s. With 1,200 services the pattern took 16 s. One of the chains alone took 0.3 s.

### For the owner to decide
README.md or NOTES.md names each of these, and I saw each happen.
- **Should a pattern take under a second in the first format too?** The ticket asks for either format and for one second, with no exception, though the ticket before it let that format be slow. On the benchmark's trees, the four commands took 17 to 24 s. Building the index again mends it.
- **Should a service whose name ends in `*` be reachable by the options?** With `ads*`, `ads*x` and `ads-v1` each above one `db`, `upstream`'s row for `ads*` has 1 found. But `--under 'ads*'` finds 3 and `--under 'ads**'` finds 2, with no warning. So rule 9 doesn't hold for such a name, and setting it aside takes other services with it.
- **Should a feed that dies partway replace the index?** `printf 'web(db)\ngate' | callpath build - -o index` exits with 0, and replaces the old index with two trees, one of them the cut name `gate`.

### What else was tried
- About 4,300 generated files, each in both formats, against a walk that I wrote from the documents: every command and every line of its report, with mixed names and patterns, warnings, ties, floors from 0, loose spacing, and names that are long, non-ASCII, or have `*` or a leading `-`. All agreed.
- Nearly every Unicode character in a name, a service with 2.3 million callees, and the largest `-n`, `--back` and `--min-samples`. On the benchmark's trees the two formats gave the same answers with patterns, which took up to 0.6 s in the second. On its fleet with the most paths (`--skips 0`), the slowest took 1.1 s.
- Links, pipes, a partly read standard input, closed and full outputs, chains that arrive in pieces, and `trees` piped into `build`. Two builds at once beside `upstream` gave it one index or the other, and `cp` over the index gave an answer or an error.
- About 80,000 forged indexes, in both formats, with `upstream` and patterns among the questions. None caused a crash or a hang.
- Not tried: the two limits on printing every tree, and trees that are put at the output in a build's last moment, which the last review did try.

## 2027-01-08: second review, looking where that one didn't

I found two more bugs: one gives a wrong count without warning, and one is slowness. The bug and the questions above are still open.

### Bugs, worst first
**1. Building from a log that's growing can index a tree that was never written, or call a good line bad.** The writer here only appends whole lines, in single writes, and never dies.

```sh
for try in $(seq 100); do
  yes 'checkout(db)' | head -1000 > log
  python3 -c 'import os
for _ in range(200_000): os.write(1, b"checkout(db)\n" * 100)' >> log &
  sleep 0.1; callpath build log -o log.xbw > /dev/null && callpath trees log.xbw | tail -1; wait
done
```

- **The right answer** is `checkout(db)` every time, as the log has no other tree. NOTES.md says that "a log may grow meanwhile", and rules 1 and 3 allow only the trees that went in. README.md excuses input that's cut, since it can't be told from whole input, but this file isn't cut.
- **What it did:** 41 of 200 builds exited with 0, gave no warning, and saved a last tree such as `ch` or `checko`, which is a service that doesn't exist. Ten more failed, as with `the line ends before its last )`, at a line that's good when you look at it.
- That writer is a busy one. With the benchmark's trees, one to a write, 2 builds of 100 failed with a pause of 50 µs between writes, and none with 1 ms. If the writer flushes in blocks of 4 KB, as buffered output does, 96 of 100 failed even with 1 ms.

**2. Asking `examples` for all of a busy chain's trees takes three minutes and 6.9 GB.**

    stet build bench/fleet.stet -o fleet
    ./fleet --print trees --count 3000000 | callpath build - -o day.xbw
    callpath examples day.xbw billing-api440 -n 3000000 | wc -l

- **The right answer** is those 1,683,944 trees within seconds. `callpath trees day.xbw | grep -nw billing-api440` gives the same trees and numbers in 6 s, and `trees` takes 280 MB. That's no way out for a longer chain or `--under`, where only `examples` can pick out an incident's requests. README.md gives 11 ms for `examples`, and doesn't name a large `-n` as slow.
- **What it did:** it printed the right trees after 172 s on four cores, and after 204 s in a second run, to a file. `-n 1000000` took 86 s and 5.2 GB, and `-n 100000` took 9 s.

### For the owner to decide
- **Should a few batch jobs slow the questions this much?** I put 40,000 of the benchmark's trees under each of 24 `cron` roots, and left the other 2 million as they were. With the default floor, `upstream billing-api440` took 5 s. With `--under cron` it took 11 s, and `blame` 24 s. With 1,000 trees to a job, none took over 2 s. README.md names this kind of cost only for `blame`, on one tree with 4 million paths.
- **Should `count` skip a line that has only commas?** That's a spreadsheet's empty row. NOTES.md says that commas count as spaces, and `build` skips such a line. But `printf 'web,db\n,\napp,db\n' | callpath count INDEX` stops at line 2 with `a chain needs at least one service`, though it skips a line of spaces.

### What else was tried
- About 2,200 generated files of up to 370,000 calls, in the second format, against my own walk, with every command and with names and patterns. They were set at the code's thresholds: up to 70,000 services, either side of 16, 32, 64, 512, 8,192 and 65,536 callees, depths near 255, names near 32 bytes, lines over 1 MB, a line's end at 16 MB, and no call failing or every one. All agreed, and a file and a pipe gave the same index.
- Over 2^32 trees, 5 million services, long host names, and 100 million tiny trees before the benchmark's. Nothing failed.
- A terminal, non-blocking pipes and a reset socket as input, a bad line in a pipe that stays open, a reader that stalls for 400 s, and a closed or full standard error.
- Interrupting a feed and its build together, which left the old index in all 180 tries. Odd output paths and spellings of options. A private index stays private when it's built again.
- Not tried: the first format, forged indexes, and the two limits on printing every tree.
