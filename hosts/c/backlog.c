// Plans a large backlog, checks that every tray is accounted for, and says how long it took.
// It then plans again after a wave of urgent trays, and checks that they've made no other tray late.
// Usage: backlog TRAYS MACHINES HOURS [PERCENT [RUSH]], where the deadlines are spread over that many hours,
// that share of the trays is still expected, and that many of each call's new trays have the rush mark.
#include <stdio.h>
#include <stdlib.h>
#include <time.h>
#include "backlog.h"

enum { URGENT = 50 };

// Whether each packed one of the first `tray_count` trays that's late now was late before. Both lists are in order.
static bool has_none_newly_late(
  const sterilizer_LateTrayList *before, const sterilizer_LateTrayList *now, const sterilizer_Tray *trays, int tray_count
) {
  size_t at = 0;
  for (size_t i = 0; i < now->size && now->data[i].tray_index < tray_count; i++) {
    if (trays[now->data[i].tray_index].is_expected) continue;
    while (at < before->size && before->data[at].tray_id != now->data[i].tray_id) at++;
    if (at == before->size) return false;
  }

  return true;
}

int main(int argc, char **argv) {
  if (argc < 4 || argc > 6) return 2;
  int tray_count = atoi(argv[1]), machine_count = atoi(argv[2]), hours = atoi(argv[3]);
  if (tray_count < 1 || machine_count < 2 || hours < 1) return 2;

  sterilizer_Request request = new_backlog(tray_count, URGENT, machine_count, hours);
  sterilizer_Tray *trays = request.trays.data;
  for (int i = 0, percent = argc > 4 ? atoi(argv[4]) : 0; i < tray_count; i++) {
    trays[i].is_expected = i % 100 < percent;
    if (trays[i].is_expected) trays[i].waiting_since = 1 + rand() % (trays[i].deadline - HOUR);
  }

  int rush_count = argc > 5 ? atoi(argv[5]) : 0;
  for (int i = 0; i < tray_count; i++) trays[i].is_rush = tray_count - i <= rush_count;

  clock_t began = clock();
  sterilizer_PlanOrProblem result = sterilizer_plan(&request, &no_plan);
  double seconds = (double)(clock() - began) / CLOCKS_PER_SEC;
  if (result.kind != sterilizer_PlanOrProblem_ok) return 1;

  size_t loads = 0, placed = 0;
  for (size_t i = 0; i < result.ok.queues.size; i++) {
    const sterilizer_LoadList *queue = &result.ok.queues.data[i].loads;
    loads += queue->size;
    for (size_t j = 0; j < queue->size; j++) placed += queue->data[j].placements.size;
  }

  printf("%zu trays in %zu loads, %zu late, in %.2f s\n", placed, loads, result.ok.late.size, seconds);

  for (int i = tray_count; i < tray_count + URGENT; i++) trays[i] = random_tray(i, 1);
  for (int i = 0; i < URGENT; i++) trays[tray_count + i].is_rush = i < rush_count;
  request.trays.size += URGENT;
  sterilizer_PlanOrProblem next = sterilizer_plan(&request, &result.ok);
  if (next.kind != sterilizer_PlanOrProblem_ok) return 1;
  bool is_kept = has_none_newly_late(&result.ok.late, &next.ok.late, trays, tray_count);
  if (!is_kept) fputs("A tray that was on time is now late\n", stderr);

  sterilizer_drop_Plan(&next.ok);
  sterilizer_drop_Plan(&result.ok);
  free_backlog(&request);
  return placed == (size_t)tray_count && is_kept ? 0 : 1;
}
