// Tests each call as C sees it. The rules themselves are tested in Stet.
#include "check.h"
#include "outbox.h"

static outbox_Outbox new_outbox(int64_t bytes) {
  outbox_Team teams[] = {{.allowance = 30, .carry_limit = 50}, {.allowance = 10, .carry_limit = 50}};
  outbox_Capacity capacity = {.bytes = bytes, .items = 100};
  outbox_OutboxOrProblem made = outbox_Outbox_new(&capacity, (outbox_TeamSlice){teams, 2});
  CHECK(made.kind == outbox_OutboxOrProblem_ok);
  return made.ok;
}

static int64_t add(outbox_Outbox *box, outbox_Item item) {
  outbox_IntOrProblem added = outbox_Outbox_add(box, &item, 0);
  CHECK(added.kind == outbox_IntOrProblem_ok);
  return added.ok;
}

static outbox_Problem refusal(outbox_Outbox *box, outbox_Item item) {
  outbox_IntOrProblem added = outbox_Outbox_add(box, &item, 0);
  CHECK(added.kind == outbox_IntOrProblem_failed);
  return added.failed;
}

static void test_refusals(void) {
  outbox_Outbox box = new_outbox(100);
  CHECK(add(&box, (outbox_Item){.size = 60}) == 1);
  CHECK(refusal(&box, (outbox_Item){.size = 60}) == outbox_Problem_full);
  CHECK(refusal(&box, (outbox_Item){.size = INT64_MIN}) == outbox_Problem_bad_size);
  CHECK(refusal(&box, (outbox_Item){.team = 2, .size = 1}) == outbox_Problem_unknown_team);
  CHECK(outbox_Outbox_totals(&box).accepted == 1);
  outbox_drop_Outbox(&box);
}

static void test_delivery(void) {
  outbox_Outbox box = new_outbox(100);
  int64_t id = add(&box, (outbox_Item){.team = 1, .size = 60});
  CHECK(outbox_Outbox_confirm(&box, id, 40, 20).ok == outbox_Progress_partial);
  CHECK(outbox_Outbox_confirm(&box, id, 40, INT64_MAX).failed == outbox_Problem_bad_range);
  CHECK(outbox_Outbox_unconfirmed_bytes(&box, id).value == 40);
  CHECK(outbox_Outbox_confirm(&box, id, 0, 40).ok == outbox_Progress_complete);

  outbox_DepartureList gone = outbox_Outbox_collect(&box);
  CHECK(gone.size == 1 && gone.data[0].id == id && gone.data[0].item.team == 1);
  CHECK(gone.data[0].fate == outbox_Fate_delivered);
  outbox_drop_DepartureList(&gone);
  outbox_drop_Outbox(&box);
}

static void test_expiry(void) {
  outbox_Outbox box = new_outbox(100);
  CHECK(refusal(&box, (outbox_Item){.size = 1, .deadline = -1}) == outbox_Problem_too_late);
  add(&box, (outbox_Item){.size = 1, .deadline = 5});
  add(&box, (outbox_Item){.size = 1, .deadline = INT64_MAX});
  outbox_Outbox_expire(&box, INT64_MAX);
  CHECK(outbox_Outbox_totals(&box).expired == 1 && outbox_Outbox_totals(&box).waiting == 1);
  outbox_drop_Outbox(&box);
}

static void test_replacement(void) {
  outbox_Outbox box = new_outbox(100);
  int64_t first = add(&box, (outbox_Item){.size = 60});
  add(&box, (outbox_Item){.size = 70, .replaces = {.is_some = true, .value = first}});
  CHECK(!outbox_Outbox_unconfirmed_bytes(&box, first).is_some);
  CHECK(outbox_Outbox_totals(&box).replaced == 1);
  outbox_drop_Outbox(&box);
}

static void test_patience(void) {
  outbox_Outbox box = new_outbox(200);
  int64_t first = add(&box, (outbox_Item){.size = 100});
  outbox_Outbox_confirm(&box, first, 0, 60);
  add(&box, (outbox_Item){.size = 100, .replaces = {.is_some = true, .value = first}, .is_patient = true});
  CHECK(outbox_Outbox_unconfirmed_bytes(&box, first).value == 40);
  CHECK(outbox_Outbox_totals(&box).waiting == 2 && outbox_Outbox_totals(&box).replaced == 0);
  outbox_drop_Outbox(&box);
}

static void test_batch(void) {
  outbox_Outbox box = new_outbox(1000);
  add(&box, (outbox_Item){.team = 0, .size = 400});
  add(&box, (outbox_Item){.team = 1, .size = 400});
  int64_t alarm = add(&box, (outbox_Item){.team = 1, .size = 5, .is_urgent = true});
  CHECK(outbox_Outbox_plan(&box, -1, 0).failed == outbox_Problem_bad_budget);

  outbox_PieceList pieces = outbox_Outbox_plan(&box, 100, 0).ok;
  CHECK(pieces.size == 3 && pieces.data[0].id == alarm && pieces.data[0].size == 5);
  CHECK(pieces.data[1].team == 0 && pieces.data[1].size == 75);
  CHECK(pieces.data[2].team == 1 && pieces.data[2].size == 20);
  outbox_drop_PieceList(&pieces);

  // Only 80 bytes arrive, and 20 of those were the second team's share.
  outbox_Outbox_confirm(&box, 1, 0, 75);
  outbox_Outbox_confirm(&box, alarm, 0, 5);
  CHECK(outbox_Outbox_carry(&box, 0).value == 0 && outbox_Outbox_carry(&box, 1).value == 15);
  outbox_drop_Outbox(&box);
}

static void test_windows(void) {
  outbox_Outbox box = new_outbox(1000);
  int64_t large = add(&box, (outbox_Item){.team = 1, .size = 80, .deadline = 20});
  int64_t small = add(&box, (outbox_Item){.team = 1, .size = 60, .deadline = 30});
  outbox_Window windows[] = {{.time = 10, .bytes = 20}, {.time = 20, .bytes = 20}, {.time = 30, .bytes = 20}};

  outbox_BatchOrProblem refused = outbox_Outbox_plan_ahead(&box, 20, 11, (outbox_WindowSlice){windows, 3});
  CHECK(refused.kind == outbox_BatchOrProblem_failed && refused.failed == outbox_Problem_bad_windows);

  outbox_Batch batch = outbox_Outbox_plan_ahead(&box, 20, 0, (outbox_WindowSlice){windows, 3}).ok;
  CHECK(batch.pieces.size == 1 && batch.pieces.data[0].id == small && batch.pieces.data[0].size == 20);
  CHECK(batch.set_back.size == 1 && batch.set_back.data[0].id == large);
  CHECK(batch.set_back.data[0].team == 1 && batch.set_back.data[0].short_by == 20);
  outbox_drop_Batch(&batch);

  batch = outbox_Outbox_plan_ahead(&box, 20, 0, (outbox_WindowSlice){NULL, 0}).ok;
  CHECK(batch.pieces.size == 1 && batch.pieces.data[0].id == large && batch.set_back.size == 0);
  outbox_drop_Batch(&batch);
  outbox_drop_Outbox(&box);
}

static void test_thinning(void) {
  outbox_Outbox box = new_outbox(40);
  for (int minute = 1; minute <= 5; minute++) {
    outbox_ReadingOrNone reading = {.is_some = true, .value = {.series = 7, .taken_at = minute}};
    add(&box, (outbox_Item){.size = 10, .is_essential = minute == 2, .reading = reading});
  }

  outbox_DepartureList gone = outbox_Outbox_collect(&box);
  CHECK(gone.size == 1 && gone.data[0].fate == outbox_Fate_thinned);
  CHECK(gone.data[0].item.reading.value.taken_at == 4);
  outbox_drop_DepartureList(&gone);
  outbox_drop_Outbox(&box);
}

static void test_restart(void) {
  outbox_Outbox box = new_outbox(100);
  int64_t id = add(&box, (outbox_Item){.size = 60});
  outbox_Outbox_confirm(&box, id, 0, 25);
  outbox_U8List saved = outbox_Outbox_save(&box);
  outbox_drop_Outbox(&box);

  outbox_OutboxOrProblem torn = outbox_Outbox_restore((outbox_Bytes){saved.data, saved.size - 1});
  CHECK(torn.kind == outbox_OutboxOrProblem_failed && torn.failed == outbox_Problem_bad_snapshot);

  outbox_OutboxOrProblem whole = outbox_Outbox_restore((outbox_Bytes){saved.data, saved.size});
  outbox_drop_U8List(&saved);
  CHECK(whole.kind == outbox_OutboxOrProblem_ok);
  CHECK(outbox_Outbox_unconfirmed_bytes(&whole.ok, id).value == 35);
  outbox_drop_Outbox(&whole.ok);
}

int main(void) {
  test_refusals();
  test_delivery();
  test_expiry();
  test_replacement();
  test_patience();
  test_batch();
  test_windows();
  test_thinning();
  test_restart();
}
