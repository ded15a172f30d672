// A small daemon on a simulated three-day cruise. Three teams make far more data than the link can
// carry, a tenth of the packets are lost, and the daemon restarts at the end of each day.
#include <inttypes.h>
#include "check.h"
#include "outbox.h"

enum { MINUTE = 60, HOUR = 60 * MINUTE, DAY = 24 * HOUR, KB = 1000 };
enum { OCEAN, WEATHER, BIOLOGY, TEAMS };
enum { DAYS = 3, WINDOW_BYTES = 120 * KB, BATCHES_PER_WINDOW = 6, PACKET_BYTES = 340, FATES = 4 };
enum { WINDOW_INTERVAL = 90 * MINUTE, WINDOWS_AHEAD = 8, BATCH_BYTES = WINDOW_BYTES / BATCHES_PER_WINDOW };

static outbox_Outbox box;
static int64_t latest_forecast;
static int64_t bytes_received[TEAMS], fates[TEAMS][FATES], warnings[TEAMS];

// Returns the item's id. A real daemon would name the payload's file after it.
static int64_t add(outbox_Item item, int64_t now) {
  outbox_IntOrProblem added = outbox_Outbox_add(&box, &item, now);
  CHECK(added.kind == outbox_IntOrProblem_ok);
  return added.ok;
}

static void run_instruments(int64_t now) {
  // The sea's temperature, each minute. The one on the hour is always kept.
  add((outbox_Item){.team = OCEAN, .size = 4 * KB, .deadline = now + 2 * DAY,
                    .is_essential = now % HOUR == 0,
                    .reading = {.is_some = true, .value = {.series = 1, .taken_at = now}}}, now);

  // A forecast, which makes the last one outdated.
  if (now % (30 * MINUTE) == 0) {
    outbox_Item forecast = {.team = WEATHER, .size = 20 * KB, .deadline = now + 6 * HOUR};
    forecast.replaces.is_some = latest_forecast != 0;
    forecast.replaces.value = latest_forecast;
    latest_forecast = add(forecast, now);
  }

  if (now % (4 * HOUR) == 0) {
    add((outbox_Item){.team = BIOLOGY, .size = 80 * KB, .deadline = now + 12 * HOUR}, now);
  }

  // A storm warning.
  if (now == DAY + HOUR) {
    add((outbox_Item){.team = WEATHER, .size = 2 * KB, .deadline = now + DAY, .is_urgent = true}, now);
  }
}

// Stands in for the radio, and returns whether the shore acknowledged the packet.
static bool transmit(void) {
  static uint32_t noise = 1;
  noise = noise * 1664525 + 1013904223;
  return (noise >> 16) % 10 != 0;
}

// A timetable should only list the bytes that are likely to arrive.
static int64_t less_losses(int64_t bytes) { return bytes * 9 / 10; }

// Plans a batch with the rest of this window, and the windows of the next twelve hours.
static outbox_Batch plan_batch(int batches_left, int64_t now) {
  outbox_Window windows[1 + WINDOWS_AHEAD] = {{.time = now, .bytes = less_losses(batches_left * BATCH_BYTES)}};
  for (int i = 1; i <= WINDOWS_AHEAD; i++) {
    windows[i] = (outbox_Window){.time = now + i * WINDOW_INTERVAL, .bytes = less_losses(WINDOW_BYTES)};
  }

  outbox_WindowSlice timetable = {windows, 1 + WINDOWS_AHEAD};
  outbox_BatchOrProblem batch = outbox_Outbox_plan_ahead(&box, BATCH_BYTES, now, timetable);
  CHECK(batch.kind == outbox_BatchOrProblem_ok);
  return batch.ok;
}

static void send_batch(int batches_left, int64_t now) {
  outbox_Batch batch = plan_batch(batches_left, now);

  // A real daemon would tell the team, so that it could send something smaller.
  for (size_t i = 0; i < batch.set_back.size; i++) warnings[batch.set_back.data[i].team]++;

  for (size_t i = 0; i < batch.pieces.size; i++) {
    outbox_Piece piece = batch.pieces.data[i];
    for (int64_t done = 0; done < piece.size; done += PACKET_BYTES) {
      int64_t size = piece.size - done < PACKET_BYTES ? piece.size - done : PACKET_BYTES;
      if (!transmit()) continue;

      outbox_ProgressOrProblem confirmed = outbox_Outbox_confirm(&box, piece.id, piece.offset + done, size);
      CHECK(confirmed.kind == outbox_ProgressOrProblem_ok);
      bytes_received[piece.team] += size;
    }
  }

  outbox_drop_Batch(&batch);
}

// A window is sent as several batches, so that one can resend what the last one lost. Otherwise a
// forecast would be replaced before its gaps were filled.
static void use_window(int64_t now) {
  for (int left = BATCHES_PER_WINDOW - 1; left >= 0; left--) send_batch(left, now);
}

// A real daemon would store a snapshot first, and then delete each departure's file.
static void tidy_up(void) {
  outbox_DepartureList gone = outbox_Outbox_collect(&box);
  for (size_t i = 0; i < gone.size; i++) fates[gone.data[i].item.team][gone.data[i].fate]++;
  outbox_drop_DepartureList(&gone);
}

static void restart(void) {
  outbox_U8List saved = outbox_Outbox_save(&box);
  outbox_drop_Outbox(&box);

  outbox_OutboxOrProblem restored = outbox_Outbox_restore((outbox_Bytes){saved.data, saved.size});
  CHECK(restored.kind == outbox_OutboxOrProblem_ok);
  box = restored.ok;
  outbox_drop_U8List(&saved);
}

static void print_report(void) {
  const char *names[TEAMS] = {"ocean", "weather", "biology"};
  puts("team     KB received  delivered  replaced  expired  thinned  warnings");
  for (int team = 0; team < TEAMS; team++) {
    const int64_t *count = fates[team];
    printf("%-8s %11" PRId64 " %10" PRId64 " %9" PRId64 " %8" PRId64 " %8" PRId64 " %9" PRId64 "\n",
           names[team], bytes_received[team] / KB, count[outbox_Fate_delivered], count[outbox_Fate_replaced],
           count[outbox_Fate_expired], count[outbox_Fate_thinned], warnings[team]);
  }

  outbox_Totals totals = outbox_Outbox_totals(&box);
  printf("%" PRId64 " items were accepted, and %" PRId64 " are still waiting.\n", totals.accepted, totals.waiting);
}

int main(void) {
  outbox_Team teams[TEAMS] = {
    [OCEAN] = {.allowance = 60 * KB, .carry_limit = 120 * KB},
    [WEATHER] = {.allowance = 40 * KB, .carry_limit = 80 * KB},
    [BIOLOGY] = {.allowance = 20 * KB, .carry_limit = 40 * KB},
  };
  outbox_Capacity capacity = {.bytes = 1000 * KB, .items = 1000};
  outbox_OutboxOrProblem made = outbox_Outbox_new(&capacity, (outbox_TeamSlice){teams, TEAMS});
  CHECK(made.kind == outbox_OutboxOrProblem_ok);
  box = made.ok;

  for (int64_t now = MINUTE; now <= DAYS * DAY; now += MINUTE) {
    run_instruments(now);
    if (now % WINDOW_INTERVAL == 0) use_window(now);
    tidy_up();
    if (now % DAY == 0) restart();
  }

  print_report();
  outbox_drop_Outbox(&box);
}
