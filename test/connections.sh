#!/bin/sh
# Runs the benchmark's load, on several cores and on one. The search has to end where it did when it
# replayed every trial in full, in order.
set -e
bench=$(dirname "$0")/../bench
awk -f "$bench/trace.awk" > trace
sh "$bench/run.sh" "$PROGRAM" trace > report
STET_CORES=1 "$PROGRAM" "$bench/connection.h" trace | diff report -

# A search within a limit doesn't depend on the cores either, and a fresh replay agrees with it.
"$PROGRAM" "$bench/connection.h" trace --max-parts 3 > limited
grep -q '^Recommended: this division costs 26.6% less' limited
test "$(grep -c '^struct' limited)" = 3
STET_CORES=1 "$PROGRAM" "$bench/connection.h" trace --max-parts 3 | diff limited -
division=$(sed -n 's/^Division: //p' limited)
"$PROGRAM" "$bench/connection.h" trace --max-parts 3 --replay "$division" | diff limited -

# Takes options, and prints the saving in tenths of a percent.
saving() {
  "$PROGRAM" "$bench/connection.h" trace "$@" |
    sed -n 's/^Recommended: this division costs \([0-9]*\)\.\([0-9]\)% less\.$/\1\2/p'
}

# The default cache's division saves this much with these caches.
test "$(saving --cache 256K)" -ge 317
test "$(saving --cache 1M)" -ge 293
test "$(saving --cache 4M)" -ge 280

# Spacing means nothing. This much of the load is enough for the search to spend its whole budget.
head -n 300000 trace > tidy
awk 'BEGIN { state = 1 } {
  line = $1
  for (k = 2; k <= NF; k++) {
    state = state * 16807 % 2147483647
    line = line substr("            ", 1, 1 + state % 12) $k
  }
  print line
}' tidy > spaced
"$PROGRAM" "$bench/connection.h" tidy > tidy_report
"$PROGRAM" "$bench/connection.h" spaced | diff tidy_report -
rm trace tidy spaced

tail -n 9 report | tr '|' '\n' | sed 's/ $//' > ending
diff - ending <<'END'
                    original      divided
accesses          29,210,494   29,210,494
index reads                0            0
lines fetched     10,951,324    7,067,871
invalidations        160,018      164,563
cost             473,664,174  318,507,854
bytes of memory  129,600,000  126,400,000

Division: read_buf body_left recv_seq flags read_pos read_len requests tokens user_id status header_count keep_alive method parse_state host debug_name
 last_active deadline
 timeout_ms read_cap write_cap state
 handler context tls fd cipher session_key priority
 bytes_in bytes_out
 write_buf send_seq rtt write_pos write_len window error_code retries error_text cert_hash
 id created_at peer_port local_port peer_addr local_addr
 upgrade proxy_id trace_id
 closed_at pool_next pool_prev score quota magic vlan user_agent region reserved
END
