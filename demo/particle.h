#include <stdint.h>

typedef struct { float x, y, z; } Vec3;

struct Particle {
  uint64_t id;
  Vec3 position;
  char name[48];
  Vec3 velocity;
  double created_at;
  float mass;
  double age;
  uint32_t color;
  uint8_t alive;
  char notes[96];
  uint32_t bounces;
  uint32_t frames_drawn;
  double last_hit_time;
  struct Particle *last_hit_by;
};

#pragma pin(position, velocity, mass, age)
#pragma pin(id, name)
