// A small program to trace. It counts packets by flow and by size, and now and then adds them up.
// It prints the argument for --array.
#include <inttypes.h>
#include <stdio.h>
#include <stdlib.h>
#include "flow.h"

enum { flow_count = 1000 };
static struct Flow flows[flow_count];

int main(int argc, char **argv) {
  printf("%" PRIxPTR ",%d\n", (uintptr_t)flows, flow_count);

  uint32_t packets = argc > 1 ? atoi(argv[1]) : 20000, random = 1;
  uint64_t total = 0;
  for (uint32_t n = 0; n < flow_count; n++) flows[n].key = n + 1;
  for (uint32_t n = 0; n < packets; n++) {
    random = random * 1664525 + 1013904223;
    struct Flow *flow = &flows[(random >> 16) % flow_count];
    uint32_t size = 40 + (random >> 8) % 8;
    if (flow->key == 0) continue;
    flow->sizes[size]++;
    flow->packets++;
    flow->bytes += size;

    if (n % 1000 > 0) continue;
    for (uint32_t k = 0; k < flow_count; k++) total += flows[k].bytes;
  }

  return total == 0;
}
