// Plans a large backlog, takes machine 0 down for a week, and checks that the others take over its trays.
// Usage: breakdown TRAYS MACHINES HOURS SEED LIMIT, where the deadlines are spread over that many hours,
// and every tray has to be ready in under LIMIT hours.
#include <stdio.h>
#include "backlog.h"

int main(int argc, char **argv) {
  if (argc != 6) return 2;
  int tray_count = atoi(argv[1]), machine_count = atoi(argv[2]), hours = atoi(argv[3]), limit = atoi(argv[5]);
  if (tray_count < 1 || machine_count < 3 || hours < 1) return 2;

  srand(atoi(argv[4]));
  sterilizer_Request request = new_backlog(tray_count, 0, machine_count, hours);
  sterilizer_PlanOrProblem first = sterilizer_plan(&request, &no_plan);
  if (first.kind != sterilizer_PlanOrProblem_ok) return 1;

  sterilizer_Downtime week[] = {{.from = 0, .until = 7 * 24 * HOUR}};
  request.machines.data[0].downtime = (sterilizer_DowntimeList)LIST(week);
  sterilizer_PlanOrProblem next = sterilizer_plan(&request, &first.ok);
  if (next.kind != sterilizer_PlanOrProblem_ok) return 1;

  size_t left_behind = 0;
  for (size_t i = 0; i < next.ok.queues.size; i++) {
    const sterilizer_LoadList *queue = &next.ok.queues.data[i].loads;
    for (size_t j = 0; j < queue->size; j++) {
      if (i == 0 || queue->data[j].ready_at >= limit * HOUR) left_behind += queue->data[j].placements.size;
    }
  }

  printf("%zu of %d trays late after a breakdown, and %zu left behind\n", next.ok.late.size, tray_count, left_behind);

  sterilizer_drop_Plan(&next.ok);
  sterilizer_drop_Plan(&first.ok);
  free_backlog(&request);
  return left_behind == 0 ? 0 : 1;
}
