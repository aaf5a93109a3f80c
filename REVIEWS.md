# Reviews

## 2027-01-07, at 6b4e29e, after `--max-parts`
**No bug found.** The gaps below are ones that README.md or NOTES.md already allows.

### For the owner to decide, worst first
1. **`--max-parts 1` doesn't bring together fields that are used together,** even if they all have one alignment. NOTES.md gives the order that it tries, but its open question covers only mixed alignments.

       echo 'struct R { char a[32], b[32], c[32], d[32]; };' > tmp/r.h
       (seq -f '%g t r a c' 0 4999; seq -f '%g t r b d' 0 4999) > tmp/r.trace
       tmp/main tmp/r.h tmp/r.trace --max-parts 1

   That says "Keep the original", also with `--effort 1000` or `#pragma pin(a, c)`. Adding `--replay 'a c b d'` gives "Recommended: this division costs 48.7% less", and without the limit the search finds those very pairs. With mixed alignments it misses as much: for `struct R { long a; long cold[15]; int b; int cold2[31]; };` and 5,000 instances that each read `a b`, it keeps the original, where `a b cold2 cold` saves 48.7%. Someone who asked for the fields reordered would conclude that reordering doesn't help.
2. **A limit that's too low to separate threads gives "no division that was tried costs less", with no word about threads.** The demo says so with `--max-parts 1`, though `--replay 'age position velocity mass alive id name created_at color frames_drawn notes bounces last_hit_time last_hit_by'` costs 48.0% less. The original that's kept mixes the same threads. The ticket's "fields that it would have kept apart share a part instead" can be read as asking for that saving (NOTES.md's first open question). README.md's way around it, here `#pragma pin(position, frames_drawn, bounces, last_hit_time, last_hit_by)`, finds only 12.6%.
3. **A Lackey log of a threaded program can be advised to put two threads' fields side by side.** In an array of 1,000 `struct R { long a; char cold[120]; long b; char cold2[120]; };`, one thread ran `a += b` and another `b++`. The report recommends `a b | cold cold2` as 88.0% cheaper, which puts on one cache line two fields that were on different ones. Its only hint is "by 1 thread". With the threads named, it recommends `b | a | cold cold2`.
4. **Allowing more parts can give a dearer answer.** In 10 of about 1,800 generated cases, raising the limit by one cost over 2% more. In one, two parts cost 15,287, and a limit of three, or none, gave 16,847. Mostly that follows from the ticket, which keeps any report that's within the limit. Sampling may be behind a larger miss: on 9 million reads of one field, with short bursts on four others, `--max-parts 2` saved 19.8%, where two parts by hand saved 29.7%.
5. **Many threads take much memory,** as README.md says. 40,000 lines, each with its own thread, took 3.6 GB and 7 seconds.

Valgrind also writes two kinds of line that the ticket doesn't make comments: `**PID**` from `VALGRIND_PRINTF`, and warnings under `--time-stamp=yes`. Both are refused, with their line numbers.

### What was tried, and held
- About 1,800 generated cases against a model written afresh, each with no limit and with limits of 1 to 4. They had up to 70 fields and 70 threads, pins, `alignas`, pieces, sparse instances, odd caches, CR LF, warnings, and addresses up to 2^64. Every count matched, no limit was broken, a report within its limit was unchanged, and `--replay` of each recommendation printed the same report.
- A limit of exactly the fewest parts that separate the threads, on 105 records of 20 to 60 fields. The original was never kept where that separation could be recommended.
- Odd values of N, and lines that only resemble `--PID--`.
- Real Lackey logs with a warning, threads, a fork, a crash, `-v` and `-q`.
- bench/'s 10 million lines under seven limits, each in at most 1.5 seconds, and the same report from one core and from a pipe. Records of up to 10,000 fields, and extreme caches, prices and effort, each took under 3 seconds.
- A trace that's cut short, cut or replaced while it's read, behind a link, partly read from standard input already, or the program's own report. A full disk for the report.

## 2027-01-07, at bade450, a second look
**One minor bug, of speed.** No wrong count, broken rule or panic was found.

### Bug: a fully associative cache takes minutes

    awk -f bench/trace.awk > tmp/load
    time tmp/main bench/connection.h tmp/load --cache 1M --ways 16384

No processor has that cache, but `--help` allows it, and it's the usual way to see which misses aren't conflicts between sets.
- **Right:** a report in seconds. README.md says that more than 8 ways "need a replay that's about four times as slow". With `--ways 8` the search takes 2.2 seconds and a `--replay` 0.13, and with `--ways 16` they take 18 and 0.6. A separate model of the fully associative cache replays the original in 0.8 seconds, once the trace is read, to the same 10,596,209 fetches.
- **Seen:** the search took 4 minutes 38 seconds on four cores, and the same `--replay` took 51 seconds, which is about 390 times as slow as with 8 ways. At the default size, `--ways 512` takes only 6 seconds.

### For the owner to decide, worst first
1. **With a larger cache, the search misses much of the saving, and doesn't say so.** On that load, `--cache 1M` recommends a division that saves 21.0%. The one that's found with the default cache saves 29.3% when it's replayed with `--cache 1M`, and `--effort 32` finds 32.8%, in 50 seconds. With 2M and 4M it misses about as much. README.md only says that the search can miss the best division.
2. **One initializing write ends the separation of two threads' fields.** That follows from what NOTES.md means by rivals, but a main thread that sets up every field and then works beside the others is common.

       echo 'struct R { long a; char c[120]; long b; char d[120]; };' > tmp/r.h
       seq 0 9 89999 | sed 's/.*/& main r b\n& main w a\n& worker w b/' > tmp/r.trace
       (echo '0 main w b'; cat tmp/r.trace) | tmp/main tmp/r.h -

   That recommends `a b c d`, which moves `a` and `b` onto one cache line, though each has 10,000 writes from a different thread. Without the first line, it keeps the original.
3. **A wrong address or an outdated header gives a confident, wrong report.** On README.md's Lackey demo, an ADDRESS that's 16 too high recommends another division, as saving 7.5% in place of 71.8%, with "0 in padding". With `owner[72]` in the header it's 0.6%, and the only hint is "78 in padding". A log made without `--trace-mem=yes` counts as an empty trace, so it gives "0 accesses" and "Keep the original".
4. **The report doesn't say that each array has to start on a cache line.** Only README.md's model does. For one instance of `struct R { long a, b; };`, whose fields two threads write in turn, it recommends `a | b` as 98.6% cheaper. Declared as globals, the two printed structs were 8 bytes apart, and from `malloc` 32, so they still shared a line.
5. **A field that's never touched can be put behind an index,** as NOTES.md allows of a cold part. Most instances then have nowhere to keep it, though the program may use it outside the trace. That happened in 3 of 400 generated cases. In one, such a field had 81 rows, where the direct parts had 4,092.

### What was tried, and held
- 193 generated traces of 4,095 to 400,000 lines, against a model written afresh, each with a search and a random `--replay`. They sat on the program's own thresholds: where sampling and floors begin, 64, 512 and 1,024 fields, 32 threads, 4 GiB of arrays, sparse instances up to 2^32, and up to 25,000 kinds of line. The counts, the bytes of memory, and each field's reads, writes and writers all matched. So did a `--replay` of each recommendation from a pipe.
- 400 traces built from known groups of fields, with up to 200 fields and over 1.5 million lines. The search never cost 5% more than the known division.
- 44 odd headers against gcc, with comments that resemble code, bytes that aren't UTF-8, packing, names that resemble keywords, and the largest sizes. Each was refused with its line, or had gcc's size.
- Odd trace lines, alone and among good ones, control characters in a thread's name, and odd values of the cache's and the costs' options.
- A closed standard input or output, a folder, both files as pipes, and one log twice over.
- bench/'s load with scattered instances, with 360 threads and with a 32 MiB cache, a 1 MiB field that's written whole, and short bursts in 10 million lines. Each took at most 24 seconds, and no burst was missed.
