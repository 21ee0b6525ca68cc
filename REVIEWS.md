# Reviews

## 2027-01-08: review after patterns were added

I found one bug, which is slowness, and no wrong answer, lost data or crash.

### Bug
**Counting every service with a pattern takes minutes in a fleet whose calls go through a proxy.** This writes 2 million trees of 3,000 services in six tiers, with `proxy` between each caller and callee, as in a service mesh. It also lists the services.

```python
from random import choice, random, randrange, seed
seed(1)
def name(n): return f"{'svc' if n % 5 else 'ads'}-{n}"
def call(n):
    if n >= 2500: return name(n) + "!" * (random() < .01)
    callees = [n // 500 * 500 + 500 + (7 * n + 31 * randrange(8)) % 500 for _ in range(choice([1, 2]))]
    return name(n) + "(" + " ".join(f"proxy({call(c)})" for c in callees) + ")"
with open("mesh", "w") as f: f.writelines(call(randrange(500)) + "\n" for _ in range(2_000_000))
with open("services", "w") as f: f.writelines(name(n) + "\n" for n in range(3000))
```

    callpath build mesh -o mesh.xbw
    callpath count mesh.xbw --under 'ads-*' < services

- **The right answer** is 3,000 lines within seconds. The build takes 3 s, and the same count without the option 0.04 s. With the option, all 20,000 chains of the form `CALLER proxy CALLEE` take 0.6 s, and I worked out the same 3,000 answers from those. README.md gives 18 s for a million chains with `--not-under`, and doesn't name this case as slow.
- **What it did:** it gave the right numbers after 103 s on four cores. `--not-under 'ads-*'` took as long, and a name, `--under ads-5`, took 13 s. With 1,200 services the pattern took 16 s. One of the chains alone took 0.3 s.

### For the owner to decide
README.md or NOTES.md names each of these, and I saw each happen.
- **Should a pattern take under a second in the first format too?** The ticket asks for either format and for one second, with no exception, though the ticket before it let that format be slow. On the benchmark's trees, the four commands took 17 to 24 s. Building the index again mends it.
- **Should a service whose name ends in `*` be reachable by the options?** With `ads*`, `ads*x` and `ads-v1` each above one `db`, `upstream`'s row for `ads*` has 1 found. But `--under 'ads*'` finds 3 and `--under 'ads**'` finds 2, with no warning. So rule 9 doesn't hold for such a name, and setting it aside takes other services with it.
- **Should a feed that dies partway replace the index?** `printf 'web(db)\ngate' | callpath build - -o index` exits with 0, and replaces the old index with two trees, one of them the cut name `gate`.

### What else was tried
- About 4,300 generated files, each in both formats, against a walk that I wrote from the documents: every command and every line of its report, with mixed names and patterns, warnings, ties, floors from 0, loose spacing, and names that are long, non-ASCII, or have `*` or a leading `-`. All agreed.
- Nearly every Unicode character in a name, a service with 2.3 million callees, and the largest `-n`, `--back` and `--min-samples`. On the benchmark's trees the two formats gave the same answers with patterns, which took up to 0.6 s in the second. On its fleet with the most paths (`--skips 0`), the slowest took 1.1 s.
- Links, pipes, a partly read standard input, closed and full outputs, chains that arrive in pieces, and `trees` piped into `build`. Two builds at once beside `upstream` gave it one index or the other, and `cp` over the index gave an answer or an error.
- About 80,000 forged indexes, in both formats, with `upstream` and patterns among the questions. None caused a crash or a hang.
- Not tried: the two limits on printing every tree, and trees that are put at the output in a build's last moment, which the last review did try.
