// A sample department, with a steam sterilizer and a hydrogen peroxide one.
#ifndef DEPARTMENT_H
#define DEPARTMENT_H
#include "sterilizer.h"

#define COUNT(array) (sizeof(array) / sizeof *(array))
// Lends an array to the library. A capacity of 0 says that the memory is the caller's.
#define LIST(array) {.data = (array), .size = COUNT(array), .capacity = 0}

enum { MINUTE = 60, HOUR = 3600 };
enum { PREVACUUM = 1, GRAVITY, PEROXIDE, ETHYLENE_OXIDE };

static sterilizer_Cycle steam_cycles[] = {
  {.id = PREVACUUM, .max_grams = 40000, .run_seconds = 50 * MINUTE, .cooling_seconds = 40 * MINUTE,
   .test = {.kind = sterilizer_Test_on_request, .on_request = 25 * MINUTE}},
  {.id = GRAVITY, .max_grams = 30000, .run_seconds = 70 * MINUTE, .cooling_seconds = 40 * MINUTE,
   .test = {.kind = sterilizer_Test_on_request, .on_request = HOUR}},
};

static sterilizer_Cycle peroxide_cycles[] = {
  {.id = PEROXIDE, .max_grams = 9700, .run_seconds = 47 * MINUTE, .cooling_seconds = 0,
   .test = {.kind = sterilizer_Test_every_load, .every_load = 30 * MINUTE}},
};

static sterilizer_Shelf steam_shelves[] = {
  {.space = {.width_mm = 900, .depth_mm = 650, .height_mm = 300}, .max_grams = 25000},
  {.space = {.width_mm = 900, .depth_mm = 650, .height_mm = 200}, .max_grams = 20000},
};

static sterilizer_Shelf peroxide_shelves[] = {
  {.space = {.width_mm = 620, .depth_mm = 700, .height_mm = 180}, .max_grams = 9700},
  {.space = {.width_mm = 620, .depth_mm = 700, .height_mm = 180}, .max_grams = 9700},
};

static inline sterilizer_Machine steam_machine(int64_t id) {
  return (sterilizer_Machine){.id = id, .cycles = LIST(steam_cycles), .shelves = LIST(steam_shelves)};
}

static inline sterilizer_Machine peroxide_machine(int64_t id) {
  return (sterilizer_Machine){.id = id, .cycles = LIST(peroxide_cycles), .shelves = LIST(peroxide_shelves)};
}

static const sterilizer_Policy policy = {
  .max_wait_seconds = 2 * HOUR, .margin_seconds = 10 * MINUTE, .full_percent = 80,
};

// Stands for the previous plan in a first call. Each later call passes what the last one returned.
static const sterilizer_Plan no_plan = {0};
#endif
