# splitter

Studies an access trace, and divides a large record into separate arrays so that common loops fetch less memory. SPEC.md describes it.
