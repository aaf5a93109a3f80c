# Reviews

## 2027-01-07, at 6b4e29e, after `--max-parts`
**No bug found.** The gaps below are ones that README.md or NOTES.md already allows.

### For the owner to decide, worst first
1. **`--max-parts 1` doesn't bring together fields that are used together,** even if they all have one alignment. NOTES.md gives the order that it tries, but its open question covers only mixed alignments.

       echo 'struct R { char a[32], b[32], c[32], d[32]; };' > tmp/r.h
       (seq -f '%g t r a c' 0 4999; seq -f '%g t r b d' 0 4999) > tmp/r.trace
       tmp/main tmp/r.h tmp/r.trace --max-parts 1

   That says "Keep the original", also with `--effort 1000` or `#pragma pin(a, c)`. Adding `--replay 'a c b d'` gives "Recommended: this division costs 48.7% less", and without the limit the search finds those very pairs. With mixed alignments it misses as much: for `struct R { long a; long cold[15]; int b; int cold2[31]; };` and 5,000 instances that each read `a b`, it keeps the original, where `a b cold2 cold` saves 48.7%. Someone who asked for the fields reordered would conclude that reordering doesn't help.
2. **A limit that's too low to separate threads gives "no division that was tried costs less", with no word about threads.** The demo says so with `--max-parts 1`, though `--replay 'age position velocity mass alive id name created_at color frames_drawn notes bounces last_hit_time last_hit_by'` costs 48.0% less. The original that's kept mixes the same threads. The ticket's "fields that it would have kept apart share a part instead" can be read as asking for that saving (NOTES.md's first open question). README.md's way around it, here `#pragma pin(position, frames_drawn, bounces, last_hit_time, last_hit_by)`, finds only 12.6%.
3. **A Lackey log of a threaded program can be advised to put two threads' fields side by side.** In an array of 1,000 `struct R { long a; char cold[120]; long b; char cold2[120]; };`, one thread ran `a += b` and another `b++`. The report recommends `a b | cold cold2` as 88.0% cheaper, which puts on one cache line two fields that were on different ones. Its only hint is "by 1 thread". With the threads named, it recommends `b | a | cold cold2`.
4. **Allowing more parts can give a dearer answer.** In 10 of about 1,800 generated cases, raising the limit by one cost over 2% more. In one, two parts cost 15,287, and a limit of three, or none, gave 16,847. Mostly that follows from the ticket, which keeps any report that's within the limit. Sampling may be behind a larger miss: on 9 million reads of one field, with short bursts on four others, `--max-parts 2` saved 19.8%, where two parts by hand saved 29.7%.
5. **Many threads take much memory,** as README.md says. 40,000 lines, each with its own thread, took 3.6 GB and 7 seconds.

Valgrind also writes two kinds of line that the ticket doesn't make comments: `**PID**` from `VALGRIND_PRINTF`, and warnings under `--time-stamp=yes`. Both are refused, with their line numbers.

### What was tried, and held
- About 1,800 generated cases against a model written afresh, each with no limit and with limits of 1 to 4. They had up to 70 fields and 70 threads, pins, `alignas`, pieces, sparse instances, odd caches, CR LF, warnings, and addresses up to 2^64. Every count matched, no limit was broken, a report within its limit was unchanged, and `--replay` of each recommendation printed the same report.
- A limit of exactly the fewest parts that separate the threads, on 105 records of 20 to 60 fields. The original was never kept where that separation could be recommended.
- Odd values of N, and lines that only resemble `--PID--`.
- Real Lackey logs with a warning, threads, a fork, a crash, `-v` and `-q`.
- bench/'s 10 million lines under seven limits, each in at most 1.5 seconds, and the same report from one core and from a pipe. Records of up to 10,000 fields, and extreme caches, prices and effort, each took under 3 seconds.
- A trace that's cut short, cut or replaced while it's read, behind a link, partly read from standard input already, or the program's own report. A full disk for the report.
