# Notes

## Open questions
- **Is separating threads a rule or a preference?** The spec says that the command "separates" fields written by different threads. It's taken as a rule, since one trace shows only one interleaving. So a recommendation can cost more than a division that mixes two such fields. Pinning them lifts the rule.
- **What are "different threads"?** Two fields are rivals if each is written by a thread that never writes the other. So a thread that sets up every field makes no rivals, and neither do workers that all write the same fields. The replay decides those cases.
- **What is "rare"?** A part is rare if at most a quarter of the instances in the trace touch it. Only a rare part is recommended behind an index.
- **How many threads can a trace have?** The spec gives no limit, and none is set, but each costs about 100 KB on four cores, so a few hundred thousand would use up the memory. If such traces matter, the caches should be kept sparsely, or threads shared among a fixed number of cores.
- The spec gives no input formats, cache or cost. README.md has the ones chosen.

## Rules that must always hold
1. Every field of my record appears in exactly one part.
2. Fields that I pinned together are in the same part.
3. A division is recommended only if its replayed cost, with its index reads, is below the original's.
4. The counts that I'm shown are exactly those of a fresh replay of my whole trace.
5. Fields written by different threads aren't recommended in one part, unless I pinned them together.
6. A mistake in my record or trace is reported with its line, and is never skipped or guessed at.

## Other rules
- The same input and options always give the same report, on any number of cores. A trace's spacing, comments and line ends don't change it.
- Of two divisions that cost the search the same, it prefers the one with fewer parts and indexes. So an untouched field may sit in a cold part, or serve as its padding.
- The search lists the busiest part first, and a part's most aligned fields first. `--replay` keeps the order that it's given.
- A recommendation can be a single part, if reordering the fields is what helps.
- A part that's never touched isn't recommended behind an index.
- `--replay` refuses a division that loses or repeats a field, splits a pin, or keeps an index beside a field that's itself behind one. It prices rivals in one part, and an index on any part, but recommends only what the search could. If a cheaper division isn't recommended, the verdict gives one reason.
- The parts of a record R are printed as `struct R_1` and so on, or as `struct R` if there's one. Underscores are added to a name that the header already has as the tag of another type.
- An empty trace isn't an error, and keeps the original.
- Unions, enums, bit fields, function pointers, atomic structs, the form `_Atomic(T)` and typedefs of anything but a struct's definition are refused. So is any directive but `#include`, which isn't followed, `#pragma once` and `#pragma pin`.
- A directive is on one line, and has it to itself, apart from comments. A backslash or `??/` at the end of a line is refused if it could move a comment's end.
- A keyword as a name, words that make no number, such as `unsigned float`, and an `alignas` below the type's own are refused, as C refuses them. A pointer may be to any name, since an `#include` could declare it.
- Lines end in LF or CR LF. A CR in the middle of a line is refused in a record, and in a trace's comment.
- An instance is at most 4,294,967,295, which is what an index holds. A record has at most 64 MiB, so that addresses fit in 64 bits. A cache has at most 1 GiB, and its line size and number of sets are powers of two.
- A percentage is rounded down.
