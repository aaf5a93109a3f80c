#include <stdbool.h>
#include <stddef.h>
#include <stdint.h>

struct Time { int64_t seconds; int64_t nanoseconds; };

struct Connection {
  uint64_t id;
  int fd;
  uint8_t state;
  uint32_t flags;
  uint8_t peer_addr[16];
  uint16_t peer_port;
  uint8_t local_addr[16];
  uint16_t local_port;
  struct Time created_at;
  uint64_t last_active;
  uint64_t deadline;
  uint32_t timeout_ms;
  bool keep_alive;
  char *read_buf;
  uint32_t read_pos;
  uint32_t read_len;
  uint32_t read_cap;
  char *write_buf;
  uint32_t write_pos;
  uint32_t write_len;
  uint32_t write_cap;
  uint64_t bytes_in;
  uint64_t bytes_out;
  uint32_t requests;
  uint8_t method;
  uint16_t status;
  uint8_t parse_state;
  uint16_t header_count;
  uint64_t body_left;
  void *handler;
  void *context;
  char host[40];
  void *tls;
  uint16_t cipher;
  uint8_t session_key[32];
  uint64_t send_seq;
  uint64_t recv_seq;
  double rtt;
  float tokens;
  uint32_t window;
  uint8_t priority;
  uint32_t user_id;
  int error_code;
  char error_text[48];
  uint16_t retries;
  void *upgrade;
  uint32_t proxy_id;
  uint8_t trace_id[16];
  char debug_name[32];
  char user_agent[80];
  uint8_t cert_hash[32];
  struct Time closed_at;
  struct Connection *pool_next;
  struct Connection *pool_prev;
  uint32_t magic;
  uint16_t vlan;
  char region[8];
  double score;
  size_t quota;
  uint8_t reserved[24];
};

#pragma pin(read_buf, read_pos, read_len)
#pragma pin(peer_addr, peer_port)
