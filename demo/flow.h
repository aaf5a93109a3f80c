#include <stdint.h>

struct Flow {
  uint32_t key;
  uint32_t sizes[256];
  uint64_t packets;
  char owner[64];
  uint64_t bytes;
};
