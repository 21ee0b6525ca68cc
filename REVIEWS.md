# Reviews

## 2027-01-07: independent review

### Bugs, worst first
1. **A file of trees that's written over during a build gives an index of a blend, with no warning.** Take 100 million lines of `web(db)`, and build while `dd conv=notrunc` writes as many of `app(db)` over them. `cp` does it too, if the build is paused meanwhile. The index should have one file's trees or the other's, or the build should fail (rule 1). It exited with 0 and replaced the old index, and `count` then found 3,153,920 of `web` and 96,846,080 of `app`.
2. **A build can fail and still replace the old index.** `callpath build trees -o index > /dev/full` stands for a job whose log is on a full disk. Either the build should succeed, or the old index should stay (rule 7). It said that the disk was full and exited with 1, and the old index was gone.
3. **`blame --back N` can take minutes.** Take 50,000 trees that each go 200 calls deep among eight services, with a call to `db` at each depth (70 MB). It should take seconds, as building takes 2 s and printing every tree 3 s. `blame INDEX db` took 30 s with `--back 10` and 93 s with `--back 20`, and I stopped `--back 50` at 150 s. On README.md's tree of a million calls, I stopped `--back 1000000` at 40 s.

### For the owner to decide
- **Can one request be enough samples?** Samples are occurrences. One `cron` request that retried `db` 30 times was named the likeliest trouble, ahead of `web` with 500 failures in 1,000 requests. Counting requests would mean visiting occurrences, which `blame` now avoids.
- **Should empty input replace an index?** If the first program in `… | callpath build - -o index` fails, the build indexes what arrived, even nothing, and exits with 0. A last line that's cut inside its root's name counts as a tree too. Refusing those would also refuse a day with no requests, and a file with no last line feed.
- **Is the gap after the last check of the output acceptable?** README.md names it. Trees that I put at the output just as a 157 MB index had been written were replaced in three tries of three. It takes another program writing to that very name at that moment. Closing it for a name that was free would take a temporary file of the program's own, and so leave to edit more than the output.

### What else was tried
- About 4,800 generated files, against a parser and a walk that I wrote from the documents: every command, the order of `blame`'s rows, loose spacing, long and non-ASCII names, and damaged lines. All agreed.
- 4.4 billion calls, an index of over 2 GB, two million different roots, and one tree of 20 million calls. Nothing failed, though `examples` took 14 s and 740 MB on the last. I didn't try the two limits on printing every tree, which need more memory than there is here.
- Links, pipes, devices and folders as input and output, `trees` piped into `build`, a two-minute pause in a pipe, one core, a file-size limit and a kill. A killed build leaves a hidden file, which the next build removes.
- An index that's cut, copied over or rebuilt during a query, which gave an error or, when rebuilt, an answer. About 23,000 forged indexes, in both formats and with wide rows, caused no crash or hang.
