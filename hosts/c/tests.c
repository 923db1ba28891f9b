// Tests what only shows from C: how values and refusals cross over, and who frees what.
#include <stdio.h>
#include <stdlib.h>
#include <string.h>
#include "department.h"

#define EXPECT(condition) \
  do { \
    if (!(condition)) { \
      fprintf(stderr, "%s:%d: failed: %s\n", __FILE__, __LINE__, #condition); \
      exit(1); \
    } \
  } while (0)

static int64_t prevacuum_only[] = {PREVACUUM};

static sterilizer_Tray sample_tray(int64_t id, int64_t deadline) {
  return (sterilizer_Tray){
    .id = id, .cycles = LIST(prevacuum_only), .grams = 4000, .deadline = deadline,
    .space = {.width_mm = 300, .depth_mm = 580, .height_mm = 150},
  };
}

static void test_a_load_waits_only_while_its_implant_stays_on_time(void) {
  sterilizer_Tray trays[] = {sample_tray(7, 3 * HOUR)};
  trays[0].needs_test = true;
  sterilizer_Machine machines[] = {steam_machine(1)};
  sterilizer_Request request = {.trays = LIST(trays), .machines = LIST(machines), .policy = policy};

  sterilizer_PlanOrProblem result = sterilizer_plan(&request, &no_plan);
  EXPECT(result.kind == sterilizer_PlanOrProblem_ok);
  EXPECT(result.ok.late.size == 0 && result.ok.queues.data[0].loads.size == 1);

  const sterilizer_Load *load = &result.ok.queues.data[0].loads.data[0];
  EXPECT(load->placements.size == 1 && load->placements.data[0].tray_id == 7 && load->is_tested);
  EXPECT(load->earliest_start == 0 && load->starts_at == 55 * MINUTE && load->ready_at == 170 * MINUTE);
  EXPECT(load->start_reason == sterilizer_StartReason_deadline);
  sterilizer_drop_Plan(&result.ok);
}

static void test_a_waiting_load_keeps_its_machine_in_the_next_plan(void) {
  int64_t gravity_only[] = {GRAVITY};
  sterilizer_Tray trays[] = {sample_tray(7, 3 * HOUR), sample_tray(8, 200 * MINUTE), sample_tray(9, 200 * MINUTE)};
  trays[1].cycles = trays[2].cycles = (sterilizer_IntList)LIST(gravity_only);
  sterilizer_Machine machines[] = {steam_machine(1)};
  sterilizer_Request request = {.trays = {.data = trays, .size = 1}, .machines = LIST(machines), .policy = policy};
  sterilizer_PlanOrProblem first = sterilizer_plan(&request, &no_plan);
  EXPECT(first.kind == sterilizer_PlanOrProblem_ok);

  request.now = first.ok.queues.data[0].loads.data[0].starts_at;
  request.trays.size = 3;
  sterilizer_PlanOrProblem second = sterilizer_plan(&request, &first.ok);
  sterilizer_drop_Plan(&first.ok);  // The new plan doesn't point into the old one.
  EXPECT(second.kind == sterilizer_PlanOrProblem_ok && second.ok.late.size == 2);
  EXPECT(second.ok.late.data[0].tray_id == 8 && second.ok.late.data[1].tray_id == 9);
  sterilizer_drop_Plan(&second.ok);
}

static void test_an_empty_request_has_an_empty_plan(void) {
  sterilizer_Request request = {0};
  sterilizer_PlanOrProblem result = sterilizer_plan(&request, &no_plan);
  EXPECT(result.kind == sterilizer_PlanOrProblem_ok && result.ok.queues.size == 0 && result.ok.late.size == 0);
  sterilizer_drop_Plan(&result.ok);
}

static void test_a_repeated_tray_is_named(void) {
  sterilizer_Tray trays[] = {sample_tray(7, HOUR), sample_tray(7, HOUR)};
  sterilizer_Request request = {.trays = LIST(trays)};
  sterilizer_PlanOrProblem result = sterilizer_plan(&request, &no_plan);
  EXPECT(result.kind == sterilizer_PlanOrProblem_failed);
  EXPECT(result.failed.kind == sterilizer_Problem_duplicate_tray && result.failed.duplicate_tray == 7);
}

// Whether a request with this tray is stopped, for a reason that has `words` in it.
static bool is_stopped(sterilizer_Tray tray, const char *words) {
  sterilizer_Request request = {.trays = {.data = &tray, .size = 1}};
  sterilizer_Heap heap = {0};
  sterilizer_TryStatus status = sterilizer_TRY(&heap, sterilizer_plan(&request, &no_plan));
  bool is_expected = status == sterilizer_PANICKED && strstr(sterilizer_stopped(), words);
  sterilizer_free_heap(&heap);
  return is_expected;
}

static void test_a_value_out_of_range_stops_only_that_call(void) {
  sterilizer_Tray unweighed = sample_tray(1, HOUR), on_no_level = sample_tray(1, HOUR);
  unweighed.grams = 0;
  on_no_level.level = 9;
  EXPECT(is_stopped(unweighed, "valid Grams"));
  EXPECT(is_stopped(on_no_level, "boundary"));
  EXPECT(is_stopped(sample_tray(1, INT64_C(1799280000000)), "valid Time"));  // In milliseconds.
  EXPECT(!is_stopped(sample_tray(1, sterilizer_end_of_time), ""));
}

int main(void) {
  test_a_load_waits_only_while_its_implant_stays_on_time();
  test_a_waiting_load_keeps_its_machine_in_the_next_plan();
  test_an_empty_request_has_an_empty_plan();
  test_a_repeated_tray_is_named();
  test_a_value_out_of_range_stops_only_that_call();
}
