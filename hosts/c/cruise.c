// A small daemon on a simulated three-day cruise. Three teams make far more data than the link can
// carry, a tenth of the packets are lost, and the daemon restarts at the end of each day.
#include <inttypes.h>
#include "check.h"
#include "outbox.h"

enum { MINUTE = 60, HOUR = 60 * MINUTE, DAY = 24 * HOUR, KB = 1000 };
enum { OCEAN, WEATHER, BIOLOGY, TEAMS };
enum { DAYS = 3, WINDOW_BYTES = 120 * KB, BATCHES_PER_WINDOW = 6, PACKET_BYTES = 340, FATES = 4 };

static outbox_Outbox box;
static int64_t latest_forecast;
static int64_t bytes_received[TEAMS], fates[TEAMS][FATES];

// Returns the item's id. A real daemon would name the payload's file after it.
static int64_t add(outbox_Item item, int64_t now) {
  outbox_IntOrProblem added = outbox_Outbox_add(&box, &item, now);
  CHECK(added.kind == outbox_IntOrProblem_ok);
  return added.ok;
}

static void run_instruments(int64_t now) {
  // The sea's temperature, each minute. The one on the hour is always kept.
  add((outbox_Item){.team = OCEAN, .size = 4 * KB, .deadline = now + 2 * DAY,
                    .is_essential = now % HOUR == 0,
                    .reading = {.is_some = true, .value = {.series = 1, .taken_at = now}}}, now);

  // A forecast, which makes the last one outdated.
  if (now % (30 * MINUTE) == 0) {
    outbox_Item forecast = {.team = WEATHER, .size = 20 * KB, .deadline = now + 6 * HOUR};
    forecast.replaces.is_some = latest_forecast != 0;
    forecast.replaces.value = latest_forecast;
    latest_forecast = add(forecast, now);
  }

  if (now % (4 * HOUR) == 0) {
    add((outbox_Item){.team = BIOLOGY, .size = 80 * KB, .deadline = now + 12 * HOUR}, now);
  }

  // A storm warning.
  if (now == DAY + HOUR) {
    add((outbox_Item){.team = WEATHER, .size = 2 * KB, .deadline = now + DAY, .is_urgent = true}, now);
  }
}

// Stands in for the radio, and returns whether the shore acknowledged the packet.
static bool transmit(void) {
  static uint32_t noise = 1;
  noise = noise * 1664525 + 1013904223;
  return (noise >> 16) % 10 != 0;
}

static void send_batch(int64_t budget, int64_t now) {
  outbox_PieceListOrProblem batch = outbox_Outbox_plan(&box, budget, now);
  CHECK(batch.kind == outbox_PieceListOrProblem_ok);

  for (size_t i = 0; i < batch.ok.size; i++) {
    outbox_Piece piece = batch.ok.data[i];
    for (int64_t done = 0; done < piece.size; done += PACKET_BYTES) {
      int64_t size = piece.size - done < PACKET_BYTES ? piece.size - done : PACKET_BYTES;
      if (!transmit()) continue;

      outbox_ProgressOrProblem confirmed = outbox_Outbox_confirm(&box, piece.id, piece.offset + done, size);
      CHECK(confirmed.kind == outbox_ProgressOrProblem_ok);
      bytes_received[piece.team] += size;
    }
  }

  outbox_drop_PieceList(&batch.ok);
}

// A window is sent as several batches, so that one can resend what the last one lost. Otherwise a
// forecast would be replaced before its gaps were filled.
static void use_window(int64_t now) {
  for (int i = 0; i < BATCHES_PER_WINDOW; i++) send_batch(WINDOW_BYTES / BATCHES_PER_WINDOW, now);
}

// A real daemon would store a snapshot first, and then delete each departure's file.
static void tidy_up(void) {
  outbox_DepartureList gone = outbox_Outbox_collect(&box);
  for (size_t i = 0; i < gone.size; i++) fates[gone.data[i].item.team][gone.data[i].fate]++;
  outbox_drop_DepartureList(&gone);
}

static void restart(void) {
  outbox_U8List saved = outbox_Outbox_save(&box);
  outbox_drop_Outbox(&box);

  outbox_OutboxOrProblem restored = outbox_Outbox_restore((outbox_Bytes){saved.data, saved.size});
  CHECK(restored.kind == outbox_OutboxOrProblem_ok);
  box = restored.ok;
  outbox_drop_U8List(&saved);
}

static void print_report(void) {
  const char *names[TEAMS] = {"ocean", "weather", "biology"};
  puts("team     KB received  delivered  replaced  expired  thinned");
  for (int team = 0; team < TEAMS; team++) {
    const int64_t *count = fates[team];
    printf("%-8s %11" PRId64 " %10" PRId64 " %9" PRId64 " %8" PRId64 " %8" PRId64 "\n", names[team],
           bytes_received[team] / KB, count[outbox_Fate_delivered], count[outbox_Fate_replaced],
           count[outbox_Fate_expired], count[outbox_Fate_thinned]);
  }

  outbox_Totals totals = outbox_Outbox_totals(&box);
  printf("%" PRId64 " items were accepted, and %" PRId64 " are still waiting.\n", totals.accepted, totals.waiting);
}

int main(void) {
  outbox_Team teams[TEAMS] = {
    [OCEAN] = {.allowance = 60 * KB, .carry_limit = 120 * KB},
    [WEATHER] = {.allowance = 40 * KB, .carry_limit = 80 * KB},
    [BIOLOGY] = {.allowance = 20 * KB, .carry_limit = 40 * KB},
  };
  outbox_Capacity capacity = {.bytes = 1000 * KB, .items = 1000};
  outbox_OutboxOrProblem made = outbox_Outbox_new(&capacity, (outbox_TeamSlice){teams, TEAMS});
  CHECK(made.kind == outbox_OutboxOrProblem_ok);
  box = made.ok;

  for (int64_t now = MINUTE; now <= DAYS * DAY; now += MINUTE) {
    run_instruments(now);
    if (now % (90 * MINUTE) == 0) use_window(now);
    tidy_up();
    if (now % DAY == 0) restart();
  }

  print_report();
  outbox_drop_Outbox(&box);
}
