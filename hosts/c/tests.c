// Tests what only shows from C: how values and refusals cross over, and who frees what.
#include <stdio.h>
#include <stdlib.h>
#include <string.h>
#include "department.h"
#include "replanner.h"

#define EXPECT(condition) \
  do { \
    if (!(condition)) { \
      fprintf(stderr, "%s:%d: failed: %s\n", __FILE__, __LINE__, #condition); \
      exit(1); \
    } \
  } while (0)

// The library's memory comes from here, which counts the blocks and spoils each one that's freed.
// So a leak shows, and so does a plan that's read after its heap has gone.
typedef union { size_t size; max_align_t alignment; } BlockHeader;
static long blocks_held;

static void *allocate_zeros(size_t size) {
  BlockHeader *header = calloc(1, sizeof *header + size);
  if (!header) return NULL;
  header->size = size;
  blocks_held++;
  return header + 1;
}

static void release(void *block) {
  if (!block) return;
  BlockHeader *header = (BlockHeader *)block - 1;
  for (size_t i = 0; i < header->size; i++) ((volatile char *)block)[i] = -1;
  blocks_held--;
  free(header);
}

static void *resize(void *block, size_t size) {
  void *moved = allocate_zeros(size);
  if (!moved || !block) return moved;
  size_t old_size = ((BlockHeader *)block - 1)->size;
  memcpy(moved, block, old_size < size ? old_size : size);
  release(block);
  return moved;
}

static const sterilizer_Allocator watchful_allocator = {
  .allocate = allocate_zeros, .allocate_zeros = allocate_zeros, .resize = resize, .release = release,
};

static int64_t prevacuum_only[] = {PREVACUUM};

static sterilizer_Tray sample_tray(int64_t id, int64_t deadline) {
  return (sterilizer_Tray){
    .id = id, .cycles = LIST(prevacuum_only), .grams = 4000, .deadline = deadline,
    .space = {.width_mm = 300, .depth_mm = 580, .height_mm = 150},
  };
}

static void test_a_load_waits_only_while_its_implant_stays_on_time(void) {
  sterilizer_Tray trays[] = {sample_tray(7, 3 * HOUR)};
  trays[0].needs_test = true;
  sterilizer_Machine machines[] = {steam_machine(1)};
  sterilizer_Request request = {.trays = LIST(trays), .machines = LIST(machines), .policy = policy};

  sterilizer_PlanOrProblem result = sterilizer_plan(&request, &no_plan);
  EXPECT(result.kind == sterilizer_PlanOrProblem_ok);
  EXPECT(result.ok.late.size == 0 && result.ok.queues.data[0].loads.size == 1);

  const sterilizer_Load *load = &result.ok.queues.data[0].loads.data[0];
  EXPECT(load->placements.size == 1 && load->placements.data[0].tray_id == 7 && load->is_tested);
  EXPECT(load->earliest_start == 0 && load->starts_at == 55 * MINUTE && load->ready_at == 170 * MINUTE);
  EXPECT(load->start_reason == sterilizer_StartReason_deadline);
  sterilizer_drop_Plan(&result.ok);
}

static void test_a_waiting_load_keeps_its_machine_in_the_next_plan(void) {
  int64_t gravity_only[] = {GRAVITY};
  sterilizer_Tray trays[] = {sample_tray(7, 3 * HOUR), sample_tray(8, 200 * MINUTE), sample_tray(9, 200 * MINUTE)};
  trays[1].cycles = trays[2].cycles = (sterilizer_IntList)LIST(gravity_only);
  sterilizer_Machine machines[] = {steam_machine(1)};
  sterilizer_Request request = {.trays = {.data = trays, .size = 1}, .machines = LIST(machines), .policy = policy};
  sterilizer_PlanOrProblem first = sterilizer_plan(&request, &no_plan);
  EXPECT(first.kind == sterilizer_PlanOrProblem_ok);

  request.now = first.ok.queues.data[0].loads.data[0].starts_at;
  request.trays.size = 3;
  sterilizer_PlanOrProblem second = sterilizer_plan(&request, &first.ok);
  sterilizer_drop_Plan(&first.ok);  // The new plan doesn't point into the old one.
  EXPECT(second.kind == sterilizer_PlanOrProblem_ok && second.ok.late.size == 2);
  EXPECT(second.ok.late.data[0].tray_id == 8 && second.ok.late.data[1].tray_id == 9);
  sterilizer_drop_Plan(&second.ok);
}

static void test_an_expected_tray_is_waited_for_until_it_is_overdue(void) {
  sterilizer_Tray trays[] = {sample_tray(7, 3 * HOUR), sample_tray(8, 3 * HOUR)};
  trays[1].is_expected = true;
  trays[1].waiting_since = HOUR;
  sterilizer_Machine machines[] = {steam_machine(1)};
  sterilizer_Request request = {.trays = LIST(trays), .machines = LIST(machines), .policy = policy};
  Replanner replanner = {0};
  EXPECT(replan(&replanner, &request) == PLANNED && replanner.plan.late.size == 0);

  const sterilizer_Load *load = &replanner.plan.queues.data[0].loads.data[0];
  EXPECT(load->earliest_start == HOUR && load->placements.size == 2);
  for (size_t i = 0; i < 2; i++) {
    EXPECT(load->placements.data[i].is_expected == (load->placements.data[i].tray_id == 8));
  }

  request.now = HOUR;
  EXPECT(replan(&replanner, &request) == PLANNED && replanner.plan.late.size == 1);
  const sterilizer_LateTray *late = &replanner.plan.late.data[0];
  EXPECT(late->tray_id == 8 && late->outlook.kind == sterilizer_Outlook_unplanned);
  EXPECT(late->outlook.unplanned == sterilizer_Obstacle_overdue);
  forget_plan(&replanner);
}

static void test_a_load_stops_waiting_while_a_tray_is_marked_as_rush(void) {
  sterilizer_Tray trays[] = {sample_tray(7, 8 * HOUR)};
  sterilizer_Machine machines[] = {steam_machine(1)};
  sterilizer_Request request = {.trays = LIST(trays), .machines = LIST(machines), .policy = policy};
  Replanner replanner = {0};
  for (int call = 0; call < 3; call++) {
    trays[0].is_rush = call == 1;
    EXPECT(replan(&replanner, &request) == PLANNED);
    const sterilizer_Load *load = &replanner.plan.queues.data[0].loads.data[0];
    EXPECT(load->starts_at == (call == 1 ? 0 : 2 * HOUR));
    EXPECT(load->start_reason == (call == 1 ? sterilizer_StartReason_rush : sterilizer_StartReason_wait_limit));
  }

  forget_plan(&replanner);
}

static void test_an_empty_request_has_an_empty_plan(void) {
  sterilizer_Request request = {0};
  sterilizer_PlanOrProblem result = sterilizer_plan(&request, &no_plan);
  EXPECT(result.kind == sterilizer_PlanOrProblem_ok && result.ok.queues.size == 0 && result.ok.late.size == 0);
  sterilizer_drop_Plan(&result.ok);
}

static void test_a_repeated_tray_is_named(void) {
  sterilizer_Tray trays[] = {sample_tray(7, HOUR), sample_tray(7, HOUR)};
  sterilizer_Request request = {.trays = LIST(trays)};
  sterilizer_PlanOrProblem result = sterilizer_plan(&request, &no_plan);
  EXPECT(result.kind == sterilizer_PlanOrProblem_failed);
  EXPECT(result.failed.kind == sterilizer_Problem_duplicate_tray && result.failed.duplicate_tray == 7);
}

// Whether a request with this tray is stopped, for a reason that has `words` in it.
static bool is_stopped(sterilizer_Tray tray, const char *words) {
  sterilizer_Request request = {.trays = {.data = &tray, .size = 1}};
  sterilizer_Heap heap = {0};
  sterilizer_TryStatus status = sterilizer_TRY(&heap, sterilizer_plan(&request, &no_plan));
  bool is_expected = status == sterilizer_PANICKED && strstr(sterilizer_stopped(), words);
  sterilizer_free_heap(&heap);
  return is_expected;
}

static void test_a_value_out_of_range_stops_only_that_call(void) {
  sterilizer_Tray unweighed = sample_tray(1, HOUR), on_no_level = sample_tray(1, HOUR);
  unweighed.grams = 0;
  on_no_level.level = 9;
  EXPECT(is_stopped(unweighed, "valid Grams"));
  EXPECT(is_stopped(on_no_level, "boundary"));
  EXPECT(is_stopped(sample_tray(1, INT64_C(1799280000000)), "valid Time"));  // In milliseconds.
  EXPECT(!is_stopped(sample_tray(1, sterilizer_end_of_time), ""));
}

// Tray 7 is due at 3:00, and its load waits until 1:20. Trays 8 and 9 come in then, and either they
// or tray 7 will be late. So the late list shows whether a call was given the last plan.
typedef struct {
  sterilizer_Tray trays[3];
  sterilizer_Machine machines[1];
  sterilizer_Request early, later;
} Morning;

static void set_up(Morning *morning) {
  static int64_t gravity_only[] = {GRAVITY};
  *morning = (Morning){
    .trays = {sample_tray(7, 3 * HOUR), sample_tray(8, 200 * MINUTE), sample_tray(9, 200 * MINUTE)},
    .machines = {steam_machine(1)},
  };

  morning->trays[1].cycles = morning->trays[2].cycles = (sterilizer_IntList)LIST(gravity_only);
  morning->later = (sterilizer_Request){
    .now = 80 * MINUTE, .trays = LIST(morning->trays), .machines = LIST(morning->machines), .policy = policy,
  };

  morning->early = morning->later;
  morning->early.now = 0;
  morning->early.trays.size = 1;
}

static bool is_early_plan(const sterilizer_Plan *plan) {
  if (plan->late.size != 0 || plan->queues.size != 1 || plan->queues.data[0].loads.size != 1) return false;
  const sterilizer_Load *load = &plan->queues.data[0].loads.data[0];
  return load->starts_at == 80 * MINUTE && load->placements.size == 1 && load->placements.data[0].tray_id == 7;
}

static bool has_newcomers_late(const sterilizer_Plan *plan) {
  return plan->late.size == 2 && plan->late.data[0].tray_id == 8 && plan->late.data[1].tray_id == 9;
}

static void test_the_last_plan_outlives_calls_that_stop_or_are_refused(void) {
  Morning morning;
  set_up(&morning);
  Replanner replanner = {0};

  // Each heap gets several turns, after a plan, a stop and a refusal.
  for (int turn = 0; turn < 4; turn++) {
    EXPECT(replan(&replanner, &morning.early) == PLANNED);
    long held = blocks_held;
    EXPECT(held > 0);

    morning.trays[2].grams = 0;
    EXPECT(replan(&replanner, &morning.later) == STOPPED && strstr(sterilizer_stopped(), "valid Grams"));
    EXPECT(is_early_plan(&replanner.plan) && blocks_held == held);
    morning.trays[2].grams = 4000;

    morning.trays[2].id = 8;
    EXPECT(replan(&replanner, &morning.later) == REFUSED);
    EXPECT(replanner.problem.kind == sterilizer_Problem_duplicate_tray && replanner.problem.duplicate_tray == 8);
    EXPECT(is_early_plan(&replanner.plan) && blocks_held == held);
    morning.trays[2].id = 9;
  }

  EXPECT(replan(&replanner, &morning.later) == PLANNED && has_newcomers_late(&replanner.plan));

  forget_plan(&replanner);
  EXPECT(replan(&replanner, &morning.later) == PLANNED);
  EXPECT(replanner.plan.late.size == 1 && replanner.plan.late.data[0].tray_id == 7);
  forget_plan(&replanner);
}

static void test_the_last_plan_outlives_a_call_that_runs_out_of_memory(void) {
  Morning morning;
  set_up(&morning);
  Replanner replanner = {0};
  EXPECT(replan(&replanner, &morning.early) == PLANNED);

  replanner.memory_limit = 64;
  while (replan(&replanner, &morning.later) == STOPPED) {
    EXPECT(sterilizer_stopped_status() == sterilizer_OUT_OF_MEMORY && is_early_plan(&replanner.plan));
    replanner.memory_limit += 64;
    EXPECT(replanner.memory_limit < 1 << 20);
  }

  EXPECT(replanner.memory_limit > 64 && has_newcomers_late(&replanner.plan));
  forget_plan(&replanner);
}

// This is why replanner.h has two heaps, and zeroes each before its turn.
static void test_a_heap_is_lost_until_it_is_zeroed(void) {
  Morning morning;
  set_up(&morning);
  sterilizer_Heap heap = {0};
  sterilizer_PlanOrProblem first;
  EXPECT(sterilizer_TRY(&heap, sterilizer_plan(&morning.early, &no_plan)) == sterilizer_RETURNED);
  sterilizer_free_heap(&heap);
  EXPECT(sterilizer_TRY(&heap, sterilizer_plan(&morning.early, &no_plan)) == sterilizer_HEAP_LOST);

  heap = (sterilizer_Heap){0};
  EXPECT(sterilizer_TRY(&heap, first = sterilizer_plan(&morning.early, &no_plan)) == sterilizer_RETURNED);
  EXPECT(is_early_plan(&first.ok) && heap.size > 0);

  morning.trays[2].grams = 0;
  EXPECT(sterilizer_TRY(&heap, sterilizer_plan(&morning.later, &first.ok)) == sterilizer_PANICKED);
  EXPECT(heap.size == 0);  // The first plan has gone with it.
  EXPECT(sterilizer_TRY(&heap, sterilizer_plan(&morning.early, &no_plan)) == sterilizer_HEAP_LOST);
}

static void test_a_damaged_previous_plan_stops_the_call(void) {
  Morning morning;
  set_up(&morning);
  Replanner replanner = {0};
  EXPECT(replan(&replanner, &morning.early) == PLANNED);
  replanner.plan.queues.data[0].loads.data[0].placements.data[0].shelf = -1;
  EXPECT(replan(&replanner, &morning.later) == STOPPED && strstr(sterilizer_stopped(), "valid Size"));
  forget_plan(&replanner);
}

int main(void) {
  sterilizer_use_allocator(&watchful_allocator);
  test_a_load_waits_only_while_its_implant_stays_on_time();
  test_a_waiting_load_keeps_its_machine_in_the_next_plan();
  test_an_expected_tray_is_waited_for_until_it_is_overdue();
  test_a_load_stops_waiting_while_a_tray_is_marked_as_rush();
  test_an_empty_request_has_an_empty_plan();
  test_a_repeated_tray_is_named();
  test_a_value_out_of_range_stops_only_that_call();
  test_the_last_plan_outlives_calls_that_stop_or_are_refused();
  test_the_last_plan_outlives_a_call_that_runs_out_of_memory();
  test_a_heap_is_lost_until_it_is_zeroed();
  test_a_damaged_previous_plan_stops_the_call();
  EXPECT(blocks_held == 0);
}
