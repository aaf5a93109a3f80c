# Notes

## Open questions
None.

## Rules that must always hold
1. Every field of my record appears in exactly one part.
2. Fields that I pinned together are in the same part.
3. A division is recommended only if its replayed cost, with its index reads, is below the original's.
4. The counts that I'm shown are exactly those of a fresh replay of my whole trace on the printed structs, padding included. An access is charged for exactly the cache lines that hold its bytes, wherever a division puts them.
5. Rivals aren't recommended in one part unless I pinned them together, even if that would cost less or keep to `--max-parts`. Two fields are rivals if each is written by a thread that never writes the other.
6. A mistake in my record or trace is reported with its line, and is never skipped or guessed at.
7. Every byte of a field that my tracer saw touched is replayed, in the right instance and field, and no other byte of any field is.
8. I'm never recommended more parts than I allowed.
9. The reason that a verdict gives is true.

## Other rules
The advice:
- A part counts as rare if at least one of the instances in the trace touches it, and at most a quarter of them do.
- Touching any byte of a field counts as touching the field, for rivals, rare parts and the printed reads and writes.
- The same input and options always give the same report, on any number of cores. A trace's spacing, comments and line ends don't change it.
- Of two divisions that cost the search the same, it prefers the one with fewer parts and indexes. So an untouched field may sit in a cold part, or serve as its padding.
- The search lists the busiest part first, and a part's most aligned fields first. Those of one alignment keep their declared order. If that answer is over the limit, any other order may be recommended, but only if it costs less.
- Even without a limit, a recommendation can be a single part, if reordering the fields is what helps.

The report:
- `--replay` refuses a division that loses or repeats a field, splits a pin, or keeps an index beside a field that's itself behind one. It prices any other in the order that it's given, even with rivals in one part or an index on any part, but recommends only what the search could.
- If a cheaper division isn't recommended, the verdict gives one reason. That's the limit on parts only if there's no other.
- Under a limit, "no division that was tried costs less" is about the divisions within it. A limit that's too low to separate rivals is blamed only if the answer without it is over it. An answer that keeps the original has one part.
- The parts of a record R are printed as `struct R_1` and so on, or as `struct R` if there's one. Underscores are added to a name that the header already has as the tag of another type.
- A percentage is rounded down.

The record:
- Unions, enums, bit fields, function pointers, atomic structs, the form `_Atomic(T)` and typedefs of anything but a struct's definition are refused. So is any directive but `#include`, which isn't followed, `#pragma once` and `#pragma pin`.
- A directive is on one line, and has it to itself, apart from comments. A backslash or `??/` at the end of a line is refused if it could move a comment's end.
- A keyword as a name, words that make no number, such as `unsigned float`, and an `alignas` below the type's own are refused, as C refuses them. A pointer may be to any name, since an `#include` could declare it.
- A record has at most 64 MiB, so that addresses fit in 64 bits.

The trace:
- Lines end in LF or CR LF. A CR in the middle of a line is refused in a trace's comment, and anywhere in a record.
- A trace can have any number of threads. An instance is at most 4,294,967,295, which is what an index holds.
- Without `--array`, an empty trace isn't an error, and keeps the original.
- A subscript, SIZE or COUNT is decimal even if it has leading zeros. An address's prefix is `0x`, and never `0X`. Its leading zeros count among its 16 digits.
- With `--array`, a line of three words begins with its thread, even if that's named `L`. An `I` line or an unused one has to be as well formed as any other. `==` and `--PID--` begin a comment only with `--array`, and may be indented, as `#` may. There, a line whose thread is named `--41--` is a comment, but `--41` is still a thread.
- An array may end exactly at 2^64. The bytes of a line that would pass 2^64 are outside it.

The options:
- The N of `--max-parts` is decimal digits, with no sign, and may have leading zeros. It has no upper bound.
- A cache has at most 1 GiB, and its line size and number of sets are powers of two.
