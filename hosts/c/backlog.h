// The trays and machines of a large sample department.
#ifndef BACKLOG_H
#define BACKLOG_H
#include <stdlib.h>
#include "department.h"

static int64_t approved[] = {PEROXIDE, PREVACUUM, GRAVITY};

static sterilizer_Tray random_tray(int64_t id, int hours) {
  // A fifth of the trays are for peroxide, and the rest for one or both kinds of steam.
  bool is_steam = rand() % 5;
  sterilizer_Tray tray = {.id = id, .cycles = {.data = &approved[is_steam], .size = 1}};
  if (is_steam) tray.cycles.size += rand() % 2;
  tray.grams = 1000 + rand() % (is_steam ? 9000 : 3000);
  tray.space = (sterilizer_Space){.width_mm = 100 + rand() % 300, .depth_mm = 580, .height_mm = 150};
  tray.needs_test = rand() % 10 == 0;
  tray.deadline = 2 * HOUR + rand() % (hours * HOUR);
  return tray;
}

static sterilizer_Machine nth_machine(int id) { return id % 4 == 1 ? peroxide_machine(id) : steam_machine(id); }

// A request at time 0, with deadlines spread over that many hours. Its list of trays has room for
// `spare` more. Give it to free_backlog afterward.
static sterilizer_Request new_backlog(int tray_count, int spare, int machine_count, int hours) {
  sterilizer_Tray *trays = calloc(tray_count + spare, sizeof *trays);
  sterilizer_Machine *machines = calloc(machine_count, sizeof *machines);
  if (!trays || !machines) exit(1);
  for (int i = 0; i < tray_count; i++) trays[i] = random_tray(i, hours);
  for (int i = 0; i < machine_count; i++) machines[i] = nth_machine(i);

  return (sterilizer_Request){
    .trays = {.data = trays, .size = tray_count},
    .machines = {.data = machines, .size = machine_count},
    .policy = policy,
  };
}

static void free_backlog(sterilizer_Request *request) {
  free(request->trays.data);
  free(request->machines.data);
}
#endif
