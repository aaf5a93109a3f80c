# splitter

A loop that reads two fields of a large C struct still drags the bytes around them through the processor's cache. This command tells you how to divide such a struct into separate arrays, so that your loops fetch less memory.

You give it the struct, which it calls the *record*, and a *trace* of the fields that your program touched. It groups fields that are used together, tries rare ones behind an index, and separates those that different threads write. It replays the trace against a small model of a cache. It then prints the cheapest division that it found, or tells you to keep the original.

## A first run
Build the program, which makes tmp/main:

    stet build

The record is an ordinary C struct:

    echo 'struct Ship { float x; char name[120]; float y; };' > tmp/ship.h

The trace has a line for each *visit* that a thread made to an *instance*, which is a position in your array of records. The line `17 main r x y` says that the thread `main` read the fields `x` and `y` of ship 17, and a write has `w` in place of `r`. These commands write the trace of one loop over 1,000 ships, and ask for advice:

    seq -f '%g main r x y' 0 999 > tmp/ship.trace
    tmp/main tmp/ship.h tmp/ship.trace

The report gives a verdict, a struct for each *part* of the division, and the counts before and after:

    Record: Ship, with 3 fields in 128 bytes
    Trace:  2,000 accesses to 1,000 instances by 1 thread
    Cache:  32,768 bytes for each thread, 8-way, with 64-byte lines
    Cost:   accesses + index reads + 40 * lines fetched + 40 * invalidations

    Recommended: this division costs 91.4% less.

    // 1,000 rows of 8 bytes, one for each instance
    struct Ship_1 {
      float x;  // 1,000 reads
      float y;  // 1,000 reads
    };

    // 1,000 rows of 120 bytes, one for each instance
    struct Ship_2 {
      char name[120];  // never touched
    };

                     original  divided
    accesses            2,000    2,000
    index reads             0        0
    lines fetched       2,000      125
    invalidations           0        0
    cost               82,000    7,000
    bytes of memory   128,000  128,000

    Division: x y | name

Here the loop fetches 125 cache lines in place of 2,000. An *invalidation* is a write that takes a line from another thread's cache. A part that few instances touch can go *behind an index*, where only those instances have a row, and finding one takes an *index read*.

If two fields have to stay in one part, *pin* them with a line such as `#pragma pin(x, name)` after the struct. Read [Limits](#limits) before you act on a report.

## Trying a division of your own
[demo/particle.h](demo/particle.h) is a larger record, which several threads use. The `-` reads its trace from standard input:

    awk -f demo/trace.awk | tmp/main demo/particle.h -

That prints six structs in place of the demo's one, and ends with:

                       original    divided
    accesses            407,120    407,120
    index reads               0      2,180
    lines fetched       226,521     39,310
    invalidations        26,450          0
    cost             10,525,960  1,981,700
    bytes of memory   1,160,000  1,050,232

    Division: age position velocity mass | color frames_drawn | alive | last_hit_time last_hit_by bounces @position | id created_at name | notes

In that last line, bars separate the parts. `@position` puts a part behind an index that's kept in `position`'s part, and a bare `@` keeps the index in an array of its own. To check those counts, or to try a division of your own, pass it to `--replay`:

    awk -f demo/trace.awk | tmp/main demo/particle.h - --replay 'age position velocity mass alive | color frames_drawn | last_hit_time last_hit_by bounces @ | id created_at name notes'

## Tracing a real program
[demo/flows.c](demo/flows.c) counts packets in an array of the struct in [demo/flow.h](demo/flow.h). The only thing that it does for the trace is to print where that array is, and how many records it has:

    printf("%" PRIxPTR ",%d\n", (uintptr_t)flows, flow_count);

Run it under Valgrind's Lackey tool, which logs the address of every load and store. Pass the log as it is, and give `--array` what that same run printed:

    cc -O1 demo/flows.c -o tmp/flows
    array=$(valgrind --tool=lackey --trace-mem=yes --log-file=tmp/flows.log tmp/flows)
    tmp/main demo/flow.h tmp/flows.log --array "$array"

The counts depend a little on the compiler and the C library:

    Record: Flow, with 5 fields in 1,112 bytes
    Trace:  161,000 accesses to 1,000 instances by 1 thread
    Unused: 40,282 outside the array, 0 in padding
    Cache:  32,768 bytes for each thread, 8-way, with 64-byte lines
    Cost:   accesses + index reads + 40 * lines fetched + 40 * invalidations

    Recommended: this division costs 71.8% less.

    // 1,000 rows of 8 bytes, one for each instance
    struct Flow_1 {
      uint64_t bytes;  // 40,000 reads, 20,000 writes (main)
    };

    // 1,000 rows of 1,088 bytes, one for each instance
    struct Flow_2 {
      uint32_t sizes[256];  // 20,000 reads, 20,000 writes (main)
      char owner[64];       // never touched
    };

    // 1,000 rows of 8 bytes, one for each instance
    struct Flow_3 {
      uint64_t packets;  // 20,000 reads, 20,000 writes (main)
    };

    // 1,000 rows of 4 bytes, one for each instance
    struct Flow_4 {
      uint32_t key;  // 20,000 reads, 1,000 writes (main)
    };

                      original    divided
    accesses           161,000    161,000
    index reads              0          0
    lines fetched       85,626     21,254
    invalidations            0          0
    cost             3,586,040  1,011,160
    bytes of memory  1,112,000  1,108,000

    Division: bytes | sizes owner | packets | key

Each bump of a counter in `sizes` is charged for one line, and not for the whole array. The unused lines are the program's other memory, such as its stack.

## Limiting the number of parts
Every part is another array to keep in step. `--max-parts N`, where N is a whole number from 1 up, looks for the cheapest division that has at most N parts, with either kind of trace:

    awk -f demo/trace.awk | tmp/main demo/particle.h - --max-parts 2

For the demo, two parts save 65.1% and three save 80.7%, where all six save 81.1%.
- Fields that would have been apart share a part instead. `--max-parts 1` asks for the fields reordered in one struct.
- Within a part, fields that are used together are brought together if that costs less, even if a less aligned one then comes first. The counts include any padding that this adds.
- With a limit of 1, up to five fields and up to 2,000 visits, the cheapest of all orders is found, unless threads forbid one part. Elsewhere the search may miss the best order.
- Fields that different threads write still don't share a part, unless you pin them together. If N is too low to separate them, as 1 is for the demo, the verdict is `Keep the original: the limit of 1 is too low to separate fields that different threads write.` If the search gives up before it can tell, the verdict is the usual one.
- A part behind an index counts as one, and so does a part that's never touched. An index's own array doesn't count.
- If the report without the option has at most N parts, the option changes nothing in it, and no other orders are tried.
- `--replay` still prices a division that's over the limit. Where it would have been recommended, the verdict is instead, for example, `Not recommended: this division costs 81.1% less, but it has 6 parts, and the limit is 2.`

## Other options and exit codes
`--help` lists the options for the cache, the costs and the search's effort. The exit code is 0 for any report, 1 for a mistake in the record or the trace or for a trace of addresses that touches no field, 2 for a wrong option or an unreadable file, 3 if the report or the help was lost, and 102 if memory ran out.

## Limits
The savings come from a model, so measure the real program after you change it.
- The model has no prefetcher, no shared cache and no charge for allocating a row.
- The savings assume that each array starts on a cache line, which `malloc` doesn't promise. Allocate the arrays with `aligned_alloc`, or two small ones may still share a line.

The advice is only as good as the trace.
- A slightly wrong ADDRESS for `--array`, or an outdated header, gives a wrong report without warning. Take both from the very build and run that you traced.
- A Lackey log names no threads, so the advice may put two threads' fields side by side. One initializing write can have that effect too, even if the threads are named, since two fields are kept apart only if each is written by a thread that never writes the other.
- A field that the trace never touches may end up behind an index, where most instances have no row. If your program uses that field outside the trace, those instances have nowhere to keep it.
- Valgrind's `**PID**` lines, which come from `VALGRIND_PRINTF`, and its warnings under `--time-stamp=yes` are refused, with their line numbers. Remove them from the log first.

The search doesn't try everything.
- It can miss the best division or the best order of fields, so "Keep the original" doesn't mean that nothing is better. A higher `--effort` may find more.
- Allowing more parts can give a dearer answer, so it's worth trying a few values of `--max-parts`.
- Many threads, a large cache or more than 8 ways take much more time or memory, as [Speed](#speed) shows.

## What's proved
The proofs start once the record, the trace and the options have been read, and end before the report is printed. They cover every run that gets as far as a report. They take a few calculations as given, which the next section lists.

**The advice.** The search proposes a few divisions, and the program recommends one or keeps the original. Whatever is proposed:
- A recommended division has every field in exactly one part, and keeps pinned fields together. So does one that `--replay` accepts.
- It costs less than the original, with its index reads.
- It has no part with two fields that are each written by a thread that never writes the other, unless a chain of pins ties them together. This goes by the threads that the trace names.
- A part behind an index has at least one row, and at most a quarter as many as the trace has instances, by the program's count of both.
- It has no more parts than `--max-parts` allows.
- If any proposal keeps all of those rules, the cheapest such is recommended.
- A run first chooses among its proposals with no limit on parts. If that answer is within `--max-parts`, it's the one that's shown.
- The verdict says "Recommended" exactly when the division costs less than the original, and keeps the rules above on pins, threads, indexes and the number of parts. That goes for `--replay` too.

**The counts,** for a search and for `--replay`:
- The accesses, index reads, lines fetched and invalidations are those of [the model](#the-model), for the whole trace, whether the fast replay or the slower one is used. src/replay_rules.stet and src/cache_rules.stet state that model, with no shortcuts.
- An access is charged for a cache line exactly when that line holds one of its bytes, wherever the division puts its field.
- There are no more invalidations than fetches, and no more fetches than touches of a line.
- Packing the trace to save memory loses nothing.
- In the arrays that are replayed, every field and index has all of its bytes in each row, no two of them overlap, and fields of different parts never share a cache line. A part's fields are in the division's order, at the offsets that C gives them.

**With `--array`,** once a line's address and size have been read:
- The accesses that are found for it cover exactly the bytes of fields that the tracer saw touched, in the right instances and fields. They're in address order, with one visit for each instance and one access for each field, and none is empty. This takes the fields to be where C puts them, and holds up to the last address, with nothing wrapping around.
- An array with a valid COUNT is refused exactly when it would pass 2^64.

It's checked as the program runs that each line's thread has a cache, and that a piece is inside its field. The replay's addresses and totals never wrap around, which is proved for the fast replay and otherwise checked as it runs. It isn't proved that a run never panics.

## What's only tested
**Reading the input:**
- A C compiler confirms the fields, types and sizes of 150 generated headers with comments, and of the structs that are printed for them. It also has to compile, to the same size, whatever is accepted of a header that's damaged at each byte. Other refusals have examples.
- Finding which bytes a name such as `hops[2].rtt` means is compared with a plain count, for every piece of generated nested structs and arrays. A C program also writes one trace by names and by real addresses, and the two have to give the same report.
- Reading addresses is compared with a plain reader that goes byte by byte, on whole and damaged traces. That covers adding the accesses to the trace, in the right thread and as reads or writes, and counting the unused lines. Where Valgrind is installed, the demo above is run with the real Lackey.
- Reading and sampling a trace are compared with a plain reader, wherever the file is cut between cores. A damaged trace has to be refused at its first bad line, and a failing disk mustn't give part of one.

**What the proofs take as given:**
- The counts depend on where each array starts, the size of its rows, where an index is, and which row an instance has behind an index. Tests compare the counts with those of a slow model that works all of that out for itself.
- Whether a part may go behind an index depends on counting its rows and the trace's instances. Both are compared with a plain count.

**The report:**
- Every number in the printed table, with the bytes of memory, is compared with a slow, byte-by-byte model, on generated records, traces, caches, prices and divisions. So is the verdict, and the printed structs have to match the division. The rest of the report's wording has examples.
- The printed division is replayed by a second run, which has to print the same report.
- A run without `--max-parts` has to print the same report as one with a limit that the report is within.
- The limit has to be blamed only when it's too low to separate threads, and always then on small records. That's compared with trying every partition, with random writers and pins.

**How good the search is:**
- It has to find known answers, and on small records to come within 1% in total of trying every partition.
- Within a limit, on 300 small records, it has to do as well as trying every partition of up to one, two or three parts. On others, it has to propose something whenever the limit lets threads be separated.
- Both of those comparisons try each partition in just one order, with the most aligned fields first, and with no index.
- With a limit of one part and up to five fields, the answer is compared with every order. Under a limit, larger records have to cost no more than with each loop's fields together, and another order may be shown only if it costs less.
- A larger cache's advice has to cost no more, in that cache, than the default cache's does, on bench/'s load and on generated records.
- The search's shortcuts mustn't change its answer, so it's compared with a search that replays every trial in full, in order. A trace's spacing mustn't change the sample that it's given.

**Speed:** scripts time hits, evictions and invalidations with very many ways. They allow eight times as long as with 16 ways, and 8 seconds more.

## The input in full
**The record** is the last struct in a C file, such as [demo/particle.h](demo/particle.h), with the sizes of x86-64 Linux. Its fields can be C's and stdint.h's numbers, pointers, earlier structs, and arrays of those, with `const`, `volatile`, `_Atomic` or a leading `alignas(N)`. The exceptions are complex numbers, and `int_fast16_t`, `int_fast32_t` and their unsigned forms, whose sizes depend on the C library. Write any other type as bytes, as in `alignas(8) char lock[40];`. Outside the struct, `#pragma pin(a, b)` keeps fields in one part.

**The trace** is a file, or `-` for standard input. It has a line for each visit, in the order that they happened. A line that begins with `#` is a comment.

    # INSTANCE THREAD r|w FIELD...
    17 physics r position velocity
    17 physics w position.x name[3]

An instance is a position in the record's array, and a thread is any word. Each field that's named is one access, to all of its bytes. A piece of a field, such as `sizes[3]`, `pos.x`, `grid[1]` or `hops[2].rtt`, is one access to just the bytes that C gives it. Subscripts are decimal, a name has no spaces, and a pointer has no pieces. Fields still move whole, so pins and divisions name only fields.

**With `--array ADDRESS,COUNT`,** the traced program had COUNT records (1 to 4,294,967,296) in an array at ADDRESS, and the trace's lines give addresses instead. Valgrind's own lines are comments too: those that begin with `==`, or with `--`, decimal digits and `--`, as in `--41-- WARNING`.

    # [THREAD] L|S|M|I ADDRESS,SIZE
    L 04a2a018,8
    physics M 0x4A2A020,16

- An address is 1 to 16 hexadecimal digits, with an optional `0x`, and SIZE is decimal, from 1 to 65,536. Addresses never wrap around. A missing thread is `main`.
- `L` reads and `S` writes. `M` is that whole `L` and then that whole `S`, and `I` is ignored.
- A line is one visit to each instance whose fields it overlaps, and a visit makes one access to just the overlapping bytes of each field. Both go in address order, and visits are never merged.
- Bytes outside the array or in the record's own padding are dropped. Padding inside a field belongs to that field.
- A line that overlaps no field is unused, and adds no thread or instance. The report counts it as in padding if it has a byte in the array, and otherwise as outside it. If there are unused lines and no used ones, the address is probably wrong, so there's no report, and the message is `no access touches a field`.
- A trace with no `L`, `S` or `M` line is refused too, even an empty one. The message says that it has `no loads or stores`, and that Lackey needs `--trace-mem=yes`.
- ADDRESS and COUNT only locate the accesses. They don't change where the model puts its arrays, or how long those are.

## The model
- Each part is an array of C structs. The arrays follow one another in memory, each from the start of a cache line, and are as long as the trace's highest instance needs.
- A part behind an index has rows only for the instances that touch it, in their order. The index has 4 bytes, and is the last member of its host, or else an array just before its part. A visit reads it once, before its first field in that part.
- Each thread has its own set-associative cache, which evicts the least recently used line. It starts empty, and is 32 KiB and 8-way with 64-byte lines by default. An access touches just the lines that hold its bytes. A write removes each of those from every other cache, and each copy that's removed is one invalidation.
- The cost is accesses + index reads + 40 × lines fetched + 40 × invalidations, by default.

The search runs on a sample of a long trace. Its best few are then replayed on the whole trace. A cache of more than 32 KiB needs a longer sample, which leaves time for fewer trials. So the search is then also run for a 32 KiB, 8-way cache with your line size, if those lines fit, and its best few are replayed with your cache too.

## Speed
bench/ has a server's record of 60 fields, and a trace of it with 10 million lines (400 MB). On four cores, a search and then a `--replay` of its answer take about 1.4 seconds together, and 60 MB:

    awk -f bench/trace.awk > tmp/load
    time bench/run.sh tmp/main tmp/load

Memory grows by about four bytes a line, and a file is read faster than a pipe. These take longer:
- A trace in which threads often take lines from each other, since fewer divisions can be ruled out without replaying them. With five times the invalidations, that load takes about 3 seconds.
- A trace whose lines seldom repeat. With each line's fields picked at random, it takes about 4 seconds and 400 MB.
- A `--max-parts` that the usual answer is over, since a search within it and one for the order of fields follow the first. That load's search then takes about three times as long.
- A larger cache. That load's search takes about 2.5 seconds with `--cache 256K`, and 4 with `--cache 4M`.
- More than 8 ways, 32 threads or 4 GiB of arrays, which need a replay that's three to eight times as slow. With 128 ways it takes about twice as long as with 16, and more ways than that add little. With `--cache 1M`, that load's `--replay` takes about 1.2 seconds with 16 ways and 2 with 16,384, and its search about 25 and 30.

A Lackey log of the demo with 14 million lines takes about 0.2 seconds, and one of 10 million lines that all touch bench/'s record takes under a second. With addresses, memory grows by visit and not by line, so one `M` that covers 1,000 records counts 2,000 times. Accesses that seldom repeat their place in the record cost more: 10 million `M` lines at random places in a 64 KiB field take about 2 seconds and 1 GB.

Each replay also keeps a whole cache for every thread, however little that thread does, and a search runs one on each core. So a trace of just 1 MB that names 40,000 threads takes about 3.5 GB and 11 seconds, and 100 threads with `--cache 32M --ways 16` take 1.7 GB. If your program starts a thread for each task, name the core or the pool's worker in the trace instead.
