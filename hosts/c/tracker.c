// A small tracking program, which plans one morning's trays, and plans again as things change.
#include <inttypes.h>
#include <stdio.h>
#include <time.h>
#include "department.h"
#include "replanner.h"

// A time on 7 January 2027, in UTC. A real tracker would take `now` from time().
#define AT(hour, minute) (INT64_C(1799280000) + (hour) * HOUR + (minute) * MINUTE)

static int64_t prevacuum_only[] = {PREVACUUM};
static int64_t any_steam[] = {PREVACUUM, GRAVITY};
static int64_t peroxide_only[] = {PEROXIDE};
static int64_t oxide_only[] = {ETHYLENE_OXIDE};

static const char *const cycle_names[] = {
  [PREVACUUM] = "prevacuum", [GRAVITY] = "gravity", [PEROXIDE] = "peroxide",
};

static const char *const start_reasons[] = {
  [sterilizer_StartReason_load_is_full] = "it's full",
  [sterilizer_StartReason_another_load_follows] = "another load follows",
  [sterilizer_StartReason_deadline] = "a tray is due",
  [sterilizer_StartReason_wait_limit] = "a tray has waited long enough",
  [sterilizer_StartReason_downtime] = "the machine goes down",
  [sterilizer_StartReason_rush] = "rush",
};

static const char *const obstacles[] = {
  [sterilizer_Obstacle_no_machine_runs_its_cycles] = "no machine runs its cycles",
  [sterilizer_Obstacle_test_unavailable] = "its test isn't available",
  [sterilizer_Obstacle_too_heavy] = "it's too heavy",
  [sterilizer_Obstacle_no_shelf_suits_it] = "no shelf suits it",
  [sterilizer_Obstacle_overdue] = "it's overdue",
};

static void print_time(const char *before, int64_t seconds) {
  char text[8];
  time_t moment = seconds;
  strftime(text, sizeof text, "%H:%M", gmtime(&moment));
  printf("%s%s", before, text);
}

// Says so if the machine, which is free at `free_at`, stands idle until one of the load's trays comes.
static void print_hold(const sterilizer_Request *request, int64_t machine_id, int64_t free_at, const sterilizer_Load *load) {
  for (size_t i = 0; i < load->placements.size; i++) {
    const sterilizer_Tray *tray = &request->trays.data[load->placements.data[i].tray_index];
    if (tray->is_expected && tray->waiting_since == load->earliest_start && load->earliest_start > free_at) {
      printf("Machine %" PRId64 ": HOLD for tray %" PRId64, machine_id, tray->id);
      print_time(", expected at ", tray->waiting_since);
      putchar('\n');
    }
  }
}

static void print_load(int64_t machine_id, const sterilizer_Load *load) {
  printf("Machine %" PRId64 ", %s: ", machine_id, cycle_names[load->cycle_id]);
  print_time(load->starts_at > load->earliest_start ? "wait for more trays until " : "start at ", load->starts_at);
  printf(" (%s)", start_reasons[load->start_reason]);
  print_time(load->is_tested ? ", tested and ready at " : ", ready at ", load->ready_at);
  putchar('\n');

  for (size_t i = 0; i < load->placements.size; i++) {
    const sterilizer_Placement *place = &load->placements.data[i];
    printf("  tray %" PRId64 " on shelf %" PRId64 " at %" PRId64 " mm", place->tray_id, place->shelf, place->offset_mm);
    puts(place->is_expected ? " (still expected)" : "");
  }
}

static void print_plan(const sterilizer_Request *request, const sterilizer_Plan *plan) {
  for (size_t i = 0; i < plan->queues.size; i++) {
    const sterilizer_Queue *queue = &plan->queues.data[i];
    int64_t free_at = request->machines.data[i].free_at;
    for (size_t j = 0; j < queue->loads.size; j++) {
      const sterilizer_Load *load = &queue->loads.data[j];
      print_hold(request, queue->machine_id, free_at, load);
      print_load(queue->machine_id, load);
      free_at = load->ends_at;
    }
  }

  for (size_t i = 0; i < plan->late.size; i++) {
    const sterilizer_LateTray *late = &plan->late.data[i];
    printf("LATE: tray %" PRId64, late->tray_id);
    print_time(", due at ", request->trays.data[late->tray_index].deadline);
    if (late->outlook.kind == sterilizer_Outlook_ready_at) print_time(", ready at ", late->outlook.ready_at);
    else printf(", is in no load: %s", obstacles[late->outlook.unplanned]);
    putchar('\n');
  }
}

// Returns whether there is one.
static bool show_new_plan(Replanner *replanner, const sterilizer_Request *request) {
  print_time("== ", request->now);
  putchar('\n');
  switch (replan(replanner, request)) {
    case PLANNED:
      print_plan(request, &replanner->plan);
      return true;
    case REFUSED:
      fprintf(stderr, "The request has problem %d\n", replanner->problem.kind);
      break;
    case STOPPED:
      fprintf(stderr, "The call stopped: %s\n", sterilizer_stopped());
      break;
  }

  puts("No new plan, so the last one stands");
  return false;
}

int main(void) {
  const sterilizer_Space half = {.width_mm = 300, .depth_mm = 580, .height_mm = 150};
  const sterilizer_Space container = {.width_mm = 450, .depth_mm = 600, .height_mm = 260};
  sterilizer_Tray trays[] = {
    {.id = 101, .cycles = LIST(prevacuum_only), .grams = 11000, .space = container,
     .level = sterilizer_Level_bottom_shelf, .waiting_since = AT(6, 30), .deadline = AT(9, 0)},
    {.id = 102, .cycles = LIST(any_steam), .grams = 4000, .space = half,
     .waiting_since = AT(6, 50), .deadline = AT(8, 0)},
    {.id = 103, .cycles = LIST(prevacuum_only), .grams = 7000, .space = half, .needs_test = true,
     .waiting_since = AT(6, 40), .deadline = AT(11, 0)},
    {.id = 104, .cycles = LIST(peroxide_only), .grams = 2500, .space = half,
     .waiting_since = AT(6, 15), .deadline = AT(13, 0)},
    {.id = 105, .cycles = LIST(oxide_only), .grams = 1500, .space = half,
     .waiting_since = AT(6, 55), .deadline = AT(15, 0)},
  };

  sterilizer_Machine machines[] = {steam_machine(1), peroxide_machine(2)};
  machines[0].free_at = AT(7, 10);
  sterilizer_Request request = {.now = AT(7, 0), .trays = LIST(trays), .machines = LIST(machines), .policy = policy};

  Replanner replanner = {0};
  if (!show_new_plan(&replanner, &request)) return 1;

  // Staff have started the first load, and a tray comes in that nobody has weighed.
  machines[0].free_at = replanner.plan.queues.data[0].loads.data[0].ends_at;
  sterilizer_Tray waiting[] = {
    trays[2], trays[3], trays[4],
    {.id = 106, .cycles = LIST(any_steam), .grams = 0, .space = half,
     .waiting_since = AT(7, 20), .deadline = AT(10, 15)},
  };

  request.now = AT(7, 20);
  request.trays = (sterilizer_TrayList)LIST(waiting);
  show_new_plan(&replanner, &request);

  request.now = AT(7, 25);
  waiting[3].grams = 5000;
  show_new_plan(&replanner, &request);

  // The steam load has been started, and tray 104's is about to be when an urgent tray is announced.
  // It's too heavy to share that load.
  machines[0].free_at = replanner.plan.queues.data[0].loads.data[0].ends_at;
  sterilizer_Tray announced[] = {
    trays[3],
    {.id = 107, .cycles = LIST(peroxide_only), .grams = 8000, .space = half, .is_expected = true,
     .waiting_since = AT(8, 15), .deadline = AT(9, 45)},
  };

  request.now = AT(8, 10);
  request.trays = (sterilizer_TrayList)LIST(announced);
  show_new_plan(&replanner, &request);

  // It hasn't come, so the machine isn't held any longer.
  request.now = AT(8, 15);
  show_new_plan(&replanner, &request);

  // Tray 104's load has been started. A surgeon is waiting for the next tray that comes in.
  machines[1].free_at = replanner.plan.queues.data[1].loads.data[0].ends_at;
  sterilizer_Tray dropped[] = {
    {.id = 108, .cycles = LIST(any_steam), .grams = 3000, .space = half, .is_rush = true,
     .waiting_since = AT(9, 5), .deadline = AT(14, 0)},
  };

  request.now = AT(9, 5);
  request.trays = (sterilizer_TrayList)LIST(dropped);
  show_new_plan(&replanner, &request);
  forget_plan(&replanner);
}
