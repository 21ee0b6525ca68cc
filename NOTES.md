# Notes

## Open questions about the spec
- **Is "the caller that accounts for the most failures" the same as "the likeliest trouble"?** A busy, healthy caller can have the most failures, and a floor on samples only matters for a rate. So `blame` gives two answers: the caller with the most failures, and the likeliest trouble, which has the highest failure rate among callers with enough samples.
- **How few samples are too few?** Fewer than 30 occurrences of the chain under that caller, unless `--min-samples` says otherwise.
- **How much earlier is an "earlier caller"?** The service that directly called the chain's first one, unless `--back` asks for one further up.
- **When has a chain failed?** When its last call is marked as failed. A failure isn't passed up or down a tree.

## Rules that must always hold
1. A chain's count and failures are what I'd get by walking every tree that I put in, wherever in a tree the chain begins.
2. A chain matches only direct calls, in the order that I gave.
3. I can get any tree back, with its children in order and its failures marked.
4. A caller with too few samples is never named as the likeliest trouble, and nor is one that never failed.
5. Every example that I'm shown is one of my trees, and has the chain in it.
6. A bad line or a damaged index gets me an error, never a wrong number.
7. A build that fails leaves my old index as it was, and no command overwrites my trees.
