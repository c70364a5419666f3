#pragma once

#include <ctime>

// Counts the processor time that its thread has used, so other tests' threads add nothing. A
// reduction runs on the thread that calls it.
class Stopwatch {
 public:
  double seconds() const { return now() - start; }

 private:
  static double now() {
    timespec time;
    clock_gettime(CLOCK_THREAD_CPUTIME_ID, &time);
    return time.tv_sec + time.tv_nsec / 1e9;
  }

  const double start = now();
};
