// A small trainer. It brings the kiln to steady running, upsets it, and shows what comes out.
//
//   trainer steady | gap POSITIONS | stoppage MINUTES
#include "works.h"

#include <inttypes.h>
#include <stdio.h>
#include <stdlib.h>
#include <string.h>

// The first carts through an empty kiln are spoiled, so a drill starts after this many.
enum { SETTLING_CARTS = 120 };

// The carts that are pushed in after the upset and followed to the exit.
enum { FOLLOWING_CARTS = 18 };

static _Noreturn void refused(tunnel_Refusal refusal) {
  tunnel_Text message = tunnel_Refusal_message(&refusal);
  fprintf(stderr, "refused: %.*s\n", (int)message.size, message.data);
  tunnel_drop_Text(&message);
  exit(1);
}

static void run(tunnel_Kiln *kiln, int64_t seconds) {
  tunnel_NothingOrRefusal ran = tunnel_Kiln_run(kiln, seconds);
  if (ran.kind != tunnel_NothingOrRefusal_ok) refused(ran.failed);
}

static tunnel_ReportOrNone push(tunnel_Kiln *kiln, int64_t id) {
  tunnel_Load load = basins(id);
  tunnel_ReportOrNoneOrRefusal pushed = tunnel_Kiln_push(kiln, &load);
  if (pushed.kind != tunnel_ReportOrNoneOrRefusal_ok) refused(pushed.failed);
  return pushed.ok;
}

// This can't be refused for a position that's in the kiln, and nor can tunnel_Kiln_cart_at.
static tunnel_Reading reading_at(const tunnel_Kiln *kiln, int64_t position) {
  return tunnel_Kiln_reading_at(kiln, position).ok;
}

static void show_kiln(const tunnel_Kiln *kiln) {
  puts("pos  zone             air    kW   cart  surface   core  water%  firing");
  for (int64_t position = 0; position < tunnel_Kiln_length(kiln); position++) {
    tunnel_Reading reading = reading_at(kiln, position);
    printf("%3" PRId64 "  %-14s %5.0f %5.0f", position, zone_names[reading.zone],
           reading.air_celsius, reading.burner_kw);

    tunnel_HistoryOrNone cart = tunnel_Kiln_cart_at(kiln, position).ok;
    if (cart.is_some) {
      tunnel_Ware ware = cart.value.latest.ware;
      printf(" %6" PRId64 " %8.0f %6.0f %7.2f %7.0f\n", cart.value.load.id, ware.surface_celsius,
             ware.core_celsius, ware.moisture_percent, ware.firing_minutes);
    } else {
      puts("    gap");
    }
    tunnel_drop_HistoryOrNone(&cart);
  }
}

static void show_report(const tunnel_Kiln *kiln, const tunnel_Report *report) {
  const tunnel_History *history = &report->history;
  tunnel_Str verdict = tunnel_Verdict_label(report->verdict);
  printf("cart %" PRId64 ": %.*s, fired for %.0f minutes\n", history->load.id, (int)verdict.size,
         verdict.data, history->latest.ware.firing_minutes);

  for (size_t i = 0; i < history->breaches.size; i++) {
    tunnel_Breach breach = history->breaches.data[i];
    tunnel_Str limit = tunnel_Limit_label(breach.limit);
    printf("    %.*s at position %" PRId64 " (%s), %" PRId64 " minutes in: surface %.0f, core %.0f\n",
           (int)limit.size, limit.data, breach.at.position,
           zone_names[reading_at(kiln, breach.at.position).zone],
           (breach.at.second - history->entered_at) / 60, breach.at.ware.surface_celsius,
           breach.at.ware.core_celsius);
  }
}

// Shows what a push sent out, frees it, and waits until the next push is due.
static void finish_push(tunnel_Kiln *kiln, tunnel_ReportOrNone out, bool is_shown) {
  if (out.is_some && is_shown) show_report(kiln, &out.value);
  tunnel_drop_ReportOrNone(&out);
  run(kiln, PUSH_SECONDS);
}

static _Noreturn void usage(void) {
  fputs("usage: trainer steady | gap POSITIONS | stoppage MINUTES\n", stderr);
  exit(2);
}

static int64_t count_from(const char *text) {
  char *end;
  long long count = strtoll(text, &end, 10);
  if (end == text || *end || count < 0 || count > INT64_MAX / 60) usage();
  return count;
}

int main(int argc, char **argv) {
  int64_t gaps = 0, stopped_minutes = 0;
  if (argc == 3 && !strcmp(argv[1], "gap")) gaps = count_from(argv[2]);
  else if (argc == 3 && !strcmp(argv[1], "stoppage")) stopped_minutes = count_from(argv[2]);
  else if (argc != 2 || strcmp(argv[1], "steady")) usage();

  tunnel_KilnOrRefusal made =
      tunnel_Kiln_new((tunnel_ZoneSlice){zones, ZONE_COUNT}, HALL_CELSIUS, AIR_KG_PER_SECOND);
  if (made.kind != tunnel_KilnOrRefusal_ok) refused(made.failed);
  tunnel_Kiln *kiln = &made.ok;

  int64_t id = 1;
  while (id <= SETTLING_CARTS) finish_push(kiln, push(kiln, id++), false);

  for (int64_t i = 0; i < gaps; i++) finish_push(kiln, tunnel_Kiln_push_gap(kiln), true);
  run(kiln, stopped_minutes * 60);
  show_kiln(kiln);

  int64_t last_id = SETTLING_CARTS + FOLLOWING_CARTS + tunnel_Kiln_length(kiln);
  while (id <= last_id) finish_push(kiln, push(kiln, id++), true);

  tunnel_drop_Kiln(kiln);

  if (fflush(stdout) || ferror(stdout)) {
    fputs("trainer: couldn't write the results\n", stderr);
    return 1;
  }
  return 0;
}
