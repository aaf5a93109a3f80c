# Prints a trace of a small game that uses particle.h. Set `frames` or `particles` for a longer one.
BEGIN {
  if (!frames) frames = 10
  if (!particles) particles = 5000
  for (frame = 0; frame < frames; frame++) {
    # The physics thread moves each particle, and the renderer follows just behind it.
    for (n = 0; n < particles; n++) {
      print n, "physics r alive position velocity mass"
      print n, "physics w position age"
      if (n % 23 == 0) print n, "physics w bounces last_hit_time last_hit_by"
      if (n > 0) print n - 1, "render r color"
      if (n > 0) print n - 1, "render w frames_drawn"
    }

    # The player inspects a few.
    for (k = 0; k < 20; k++) print (frame * 131 + k * 977) % particles, "ui r id name created_at"
  }
}
