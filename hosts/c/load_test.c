// Runs each call on a large outbox, and prints how long it takes. The first argument is how many items
// most of the outboxes hold, and the other sizes are in proportion.
#include <time.h>
#include "check.h"
#include "outbox.h"

enum { TEAMS = 50, READING_BYTES = 100, WINDOWS = 1000 };

static outbox_Outbox box;

static void lap(const char *what) {
  static clock_t last;
  if (what) printf("  %6.2f s  %s\n", (double)(clock() - last) / CLOCKS_PER_SEC, what);
  last = clock();
}

static int64_t add(outbox_Item item) {
  outbox_IntOrProblem added = outbox_Outbox_add(&box, &item, 0);
  CHECK(added.kind == outbox_IntOrProblem_ok);

  outbox_DepartureList gone = outbox_Outbox_collect(&box);
  outbox_drop_DepartureList(&gone);
  return added.ok;
}

static void add_readings(int64_t from, int64_t to, int64_t series_count) {
  for (int64_t time = from; time < to; time++) {
    int64_t series = time % series_count;
    add((outbox_Item){.team = series % TEAMS, .size = READING_BYTES, .deadline = time,
                      .reading = {.is_some = true, .value = {.series = series, .taken_at = time}}});
  }
}

static void send_batch(int64_t budget) {
  outbox_PieceList pieces = outbox_Outbox_plan(&box, budget, 0).ok;
  lap("plan a batch");

  for (size_t i = 0; i < pieces.size; i++) {
    outbox_Piece piece = pieces.data[i];
    CHECK(outbox_Outbox_confirm(&box, piece.id, piece.offset, piece.size).kind == outbox_ProgressOrProblem_ok);
    budget -= piece.size;
  }

  CHECK(budget == 0);
  outbox_drop_PieceList(&pieces);
  lap("confirm a tenth of the outbox");
}

// The windows go on past every deadline, and carry too little for most of the items.
static void plan_ahead(int64_t items) {
  outbox_Window windows[WINDOWS];
  for (int i = 0; i < WINDOWS; i++) {
    windows[i] = (outbox_Window){.time = 2 * items * (i + 1) / WINDOWS, .bytes = items * READING_BYTES / 10 / WINDOWS};
  }

  int64_t budget = items * READING_BYTES / 10;
  outbox_BatchOrProblem batch = outbox_Outbox_plan_ahead(&box, budget, 0, (outbox_WindowSlice){windows, WINDOWS});
  lap("plan a batch with a thousand windows");

  CHECK(batch.kind == outbox_BatchOrProblem_ok && (int64_t)batch.ok.set_back.size > items / 2);
  outbox_drop_Batch(&batch.ok);
}

static void restart(void) {
  outbox_U8List saved = outbox_Outbox_save(&box);
  outbox_drop_Outbox(&box);
  lap("save");

  outbox_OutboxOrProblem restored = outbox_Outbox_restore((outbox_Bytes){saved.data, saved.size});
  CHECK(restored.kind == outbox_OutboxOrProblem_ok);
  box = restored.ok;
  outbox_drop_U8List(&saved);
  lap("restore");
}

// Confirms every other packet of a large file, and then the rest.
static void fragment(int64_t id, int64_t packets) {
  for (int first = 0; first < 2; first++) {
    for (int64_t packet = first; packet < packets; packet += 2) {
      outbox_Outbox_confirm(&box, id, packet * READING_BYTES, READING_BYTES);
    }
  }

  CHECK(!outbox_Outbox_unconfirmed_bytes(&box, id).is_some);
  lap("confirm that item in packets, with every other one lost at first");
}

static void make_outbox(int64_t items) {
  outbox_Team teams[TEAMS];
  for (int team = 0; team < TEAMS; team++) teams[team] = (outbox_Team){.allowance = 1 + team, .carry_limit = 1000};
  outbox_Capacity capacity = {.bytes = items * READING_BYTES, .items = items};
  box = outbox_Outbox_new(&capacity, (outbox_TeamSlice){teams, TEAMS}).ok;
}

static void run(int64_t items, int64_t series_count) {
  printf("%lld items in %lld series\n", (long long)items, (long long)series_count);
  make_outbox(items);
  lap(NULL);

  add_readings(0, items, series_count);
  lap("fill");
  add_readings(items, 2 * items, series_count);
  CHECK(outbox_Outbox_totals(&box).thinned == items);
  lap("add as many again, thinning one for each");

  restart();
  plan_ahead(items);
  send_batch(items * READING_BYTES / 10);

  int64_t large = add((outbox_Item){.size = items / 2 * READING_BYTES});
  lap("add an item of half the outbox");
  fragment(large, items / 2);

  outbox_Outbox_expire(&box, INT64_MAX);
  lap("expire the rest");
  outbox_Totals totals = outbox_Outbox_totals(&box);
  CHECK(totals.waiting == 0 && totals.waiting_bytes == 0);
  CHECK(totals.delivered + totals.expired + totals.thinned == 2 * items + 1);
  outbox_drop_Outbox(&box);
}

// Adds patient reports that each name the latest item, and confirms a byte of each.
static void renew_report(int64_t count) {
  int64_t latest = outbox_Outbox_totals(&box).accepted;
  for (int64_t i = 0; i < count; i++) {
    latest = add((outbox_Item){.size = READING_BYTES, .replaces = {.is_some = true, .value = latest}, .is_patient = true});
    CHECK(outbox_Outbox_confirm(&box, latest, 0, 1).kind == outbox_ProgressOrProblem_ok);
  }
}

static void run_patient(int64_t items) {
  printf("%lld items, and patient reports\n", (long long)items);
  make_outbox(items);
  add_readings(0, items, 1);
  lap(NULL);

  // The first report replaces the last reading.
  renew_report(items);
  CHECK(outbox_Outbox_totals(&box).thinned == items - 1 && outbox_Outbox_totals(&box).replaced == 1);
  lap("leave each to finish, thinning a reading for it");
  renew_report(items);
  CHECK(outbox_Outbox_totals(&box).waiting == items && outbox_Outbox_totals(&box).replaced == items + 1);
  lap("add as many again, with no room for both");
  outbox_drop_Outbox(&box);
}

static void make_two_teams(outbox_Capacity capacity) {
  outbox_Team teams[] = {{.allowance = 1, .carry_limit = 2000}, {.allowance = 1, .carry_limit = 2000}};
  box = outbox_Outbox_new(&capacity, (outbox_TeamSlice){teams, 2}).ok;
}

static void add_series(int team, int64_t size, int64_t from, int64_t to) {
  for (int64_t time = from; time < to; time++) {
    add((outbox_Item){.team = team, .size = size, .reading = {.is_some = true, .value = {.taken_at = time}}});
  }
}

// Each of the last adds chooses many small readings, and spares them once it has chosen a large one.
static void run_unequal(int64_t items, int64_t large) {
  printf("%lld small readings beside ones of %lld bytes\n", (long long)(items * 6 / 5), (long long)large);
  int64_t bytes = 2 * items * READING_BYTES, count = bytes / large;
  make_two_teams((outbox_Capacity){.bytes = bytes, .items = 2 * items});
  add_series(1, large, 0, count);
  add_series(0, READING_BYTES, 0, items * 6 / 5);
  int64_t thinned = outbox_Outbox_totals(&box).thinned;
  lap(NULL);

  add_series(1, large, count, count + 20);
  CHECK(outbox_Outbox_totals(&box).thinned == thinned + 20);
  lap("add 20 large readings, thinning one for each");
  outbox_drop_Outbox(&box);
}

// Loses every tenth packet of a large file, and then confirms those in order.
static void run_gaps(int64_t gaps, bool is_planned) {
  enum { PACKET = 340 };
  printf("an item with %lld gaps%s\n", (long long)gaps, is_planned ? ", all in the latest batch" : "");
  int64_t size = 10 * gaps * PACKET;
  make_two_teams((outbox_Capacity){.bytes = size, .items = 1});
  int64_t id = add((outbox_Item){.size = size});
  for (int64_t gap = 0; gap < gaps; gap++) outbox_Outbox_confirm(&box, id, (10 * gap + 1) * PACKET, 9 * PACKET);
  outbox_PieceList pieces = outbox_Outbox_plan(&box, is_planned ? size : 0, 0).ok;
  outbox_drop_PieceList(&pieces);
  lap(NULL);

  for (int64_t gap = 0; gap < gaps; gap++) outbox_Outbox_confirm(&box, id, 10 * gap * PACKET, PACKET);
  CHECK(outbox_Outbox_totals(&box).delivered == 1);
  lap("confirm them in order");
  outbox_drop_Outbox(&box);
}

int main(int argc, char **argv) {
  int64_t items = argc > 1 ? atoll(argv[1]) : 100000;
  run(items, 1);
  run(items, 1000);
  run(items, items);
  run_patient(items);
  run_unequal(items, items * 7 / 2);
  run_unequal(items, items * 17);
  run_gaps(items / 4, false);
  run_gaps(items / 4, true);
}
