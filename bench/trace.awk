# Prints a trace of a server that uses connection.h. Set `lines` or `instances` for another size.
# With `shuffle=1`, a worker picks each line's fields at random, so that few lines repeat.
BEGIN {
  if (!lines) lines = 10000000
  if (!instances) instances = 200000
  seed = 1

  # A worker's stay takes one of these paths through the code, and may leave it after three lines.
  paths = split("r fd state flags;r read_buf read_pos read_len read_cap;w read_len bytes_in;" \
    "r parse_state method header_count;w parse_state read_pos body_left;w last_active deadline;" \
    "r handler context host;w requests status state;r keep_alive timeout_ms" \
    "|r fd state priority window;r write_buf write_pos write_len write_cap;w write_pos bytes_out;" \
    "r tls cipher session_key send_seq;w send_seq window;w last_active;r keep_alive flags;" \
    "w state deadline;r rtt tokens" \
    "|r fd flags tls;r tls cipher session_key recv_seq read_buf read_len;w recv_seq read_len bytes_in;" \
    "r tokens priority user_id;w tokens last_active;r parse_state body_left;w body_left read_pos;" \
    "r handler context;w rtt" \
    "|r id state peer_addr peer_port;r method status host requests user_id;w write_len status;" \
    "r write_buf write_len write_cap;r bytes_in bytes_out created_at;w header_count method;" \
    "r local_addr local_port;w flags state;w last_active deadline timeout_ms", path, "|")
  for (p = 1; p <= paths; p++) {
    split(path[p], parts, ";")
    for (k = 1; k <= 9; k++) code[p, k] = parts[k]
  }

  # One instance in a hundred also takes these.
  rares = split("w error_code error_text retries;r retries error_code;r upgrade proxy_id trace_id", rare, ";")
  commons = split("fd state flags read_buf read_pos read_len read_cap bytes_in parse_state method " \
    "header_count body_left last_active deadline handler context host requests status keep_alive " \
    "timeout_ms priority window write_buf write_pos write_len write_cap bytes_out tls cipher " \
    "session_key send_seq recv_seq rtt tokens user_id", common, " ")

  while (printed < lines) {
    turn = below(1000)
    if (turn < 400) {
      work_on(below(6))
    } else if (turn < 750) {
      emit(reaped++ % instances, "reaper r state last_active deadline")
    } else if (turn < 990) {
      emit(counted++ % instances, "stats r bytes_in bytes_out")
    } else {
      emit(below(instances), "acceptor w id fd state flags peer_addr peer_port local_addr" \
        " local_port created_at timeout_ms read_cap write_cap")
    }
  }
}

# Prints the worker's next few lines, so that the threads' stays overlap.
function work_on(w,    burst, popularity) {
  for (burst = 1 + below(6); burst > 0; burst--) {
    if (at[w] == end[w]) {
      popularity = below(1000000) / 1000000
      instance[w] = int(popularity ^ 3 * instances) * 7919 % instances
      taken[w] = 1 + below(paths)
      end[w] = 3 + below(7)
      at[w] = 0
    }

    at[w]++
    if (at[w] == end[w] && instance[w] % 100 == 37) {
      emit(instance[w], "worker" w " " rare[1 + below(rares)])
    } else {
      emit(instance[w], "worker" w " " (shuffle ? any_fields() : code[taken[w], at[w]]))
    }
  }
}

function any_fields(    text, n) {
  text = below(3) ? "r" : "w"
  for (n = 1 + below(6); n > 0; n--) text = text " " common[1 + below(commons)]
  return text
}

function emit(number, action) { if (printed++ < lines) print number, action }

# This is written out so that every awk prints the same trace.
function below(n) {
  seed = seed * 48271 % 2147483647
  return int(seed / 2147483647 * n)
}
