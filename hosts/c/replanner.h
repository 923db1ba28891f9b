// Plans again and again inside sterilizer_TRY, and passes each call the last plan. A tracker can
// copy this file.
//
// A call that stops frees its whole heap, so the last plan can't be in the heap of the call that
// reads it. Two heaps take turns.
#ifndef REPLANNER_H
#define REPLANNER_H
#include "sterilizer.h"

// Start it zeroed, and don't copy or move it afterward, since a heap has to stay where it is.
typedef struct {
  // The last plan that was made. Its indexes count in the lists of the request that it was made for.
  sterilizer_Plan plan;
  // Why the last call gave REFUSED.
  sterilizer_Problem problem;
  // The most bytes that one call may hold, or 0 for no limit.
  size_t memory_limit;
  sterilizer_Heap heaps[2];
  int plan_heap;
} Replanner;

// After STOPPED, sterilizer_stopped() says why.
typedef enum { PLANNED, REFUSED, STOPPED } Outcome;

// Replaces the plan if it gives PLANNED, and otherwise leaves the last one as it was.
static inline Outcome replan(Replanner *self, const sterilizer_Request *request) {
  // A heap that was freed, or whose call stopped, only gives HEAP_LOST until it's zeroed.
  sterilizer_Heap *spare = &self->heaps[1 - self->plan_heap];
  *spare = (sterilizer_Heap){.limit = self->memory_limit};

  sterilizer_PlanOrProblem result;
  if (sterilizer_TRY(spare, result = sterilizer_plan(request, &self->plan)) != sterilizer_RETURNED) {
    return STOPPED;  // The call has already freed its heap.
  }

  if (result.kind == sterilizer_PlanOrProblem_failed) {
    self->problem = result.failed;
    sterilizer_free_heap(spare);
    return REFUSED;
  }

  sterilizer_free_heap(&self->heaps[self->plan_heap]);  // This frees the old plan.
  self->plan = result.ok;
  self->plan_heap = 1 - self->plan_heap;
  return PLANNED;
}

// Frees the last plan. The next call to replan, if there is one, starts afresh.
static inline void forget_plan(Replanner *self) {
  sterilizer_free_heap(&self->heaps[self->plan_heap]);
  *self = (Replanner){.memory_limit = self->memory_limit};
}
#endif
