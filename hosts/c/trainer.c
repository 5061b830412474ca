// A small trainer. It brings the kiln to steady running, upsets it, and shows what comes out.
//
//   trainer steady | gap POSITIONS | stoppage MINUTES | alarms MINUTES
#include "works.h"

#include <inttypes.h>
#include <stdio.h>
#include <stdlib.h>
#include <string.h>

// The first carts through an empty kiln are spoiled, so a drill starts after this many.
enum { SETTLING_CARTS = 120 };

// The kiln's clock when they have all gone in, and the upset begins.
static const int64_t UPSET_SECOND = (int64_t)SETTLING_CARTS * PUSH_SECONDS;

// The carts that are pushed in after the upset and followed to the exit, at the least.
enum { FOLLOWING_CARTS = 18 };

// A works may never recover, so a drill goes no further than this cart.
enum { LAST_CART = 300 };

// Every drill is some gaps and then a stoppage, and either may be 0.
typedef struct {
  int64_t gaps;
  int64_t stopped_minutes;
  // Whether it shows alarms and margins. The alarms stay on after the stoppage, since most of its
  // harm is done once the carts move again.
  bool has_alarms;
} Drill;

static _Noreturn void refused(tunnel_Refusal refusal) {
  tunnel_Text message = tunnel_Refusal_message(&refusal);
  fprintf(stderr, "refused: %.*s\n", (int)message.size, message.data);
  tunnel_drop_Text(&message);
  exit(1);
}

static void run(tunnel_Kiln *kiln, int64_t seconds) {
  tunnel_NothingOrRefusal ran = tunnel_Kiln_run(kiln, seconds);
  if (ran.kind != tunnel_NothingOrRefusal_ok) refused(ran.failed);
}

static tunnel_ReportOrNone push(tunnel_Kiln *kiln, int64_t id) {
  tunnel_Load load = basins(id);
  tunnel_ReportOrNoneOrRefusal pushed = tunnel_Kiln_push(kiln, &load);
  if (pushed.kind != tunnel_ReportOrNoneOrRefusal_ok) refused(pushed.failed);
  return pushed.ok;
}

// This can't be refused for a position that's in the kiln, and nor can tunnel_Kiln_cart_at.
static tunnel_Reading reading_at(const tunnel_Kiln *kiln, int64_t position) {
  return tunnel_Kiln_reading_at(kiln, position).ok;
}

static void show_kiln(const tunnel_Kiln *kiln) {
  puts("pos  zone             air    kW   cart  surface   core  water%  firing");
  for (int64_t position = 0; position < tunnel_Kiln_length(kiln); position++) {
    tunnel_Reading reading = reading_at(kiln, position);
    printf("%3" PRId64 "  %-14s %5.0f %5.0f", position, zone_names[reading.zone],
           reading.air_celsius, reading.burner_kw);

    tunnel_HistoryOrNone cart = tunnel_Kiln_cart_at(kiln, position).ok;
    if (cart.is_some) {
      tunnel_Ware ware = cart.value.latest.ware;
      printf(" %6" PRId64 " %8.0f %6.0f %7.2f %7.0f\n", cart.value.load.id, ware.surface_celsius,
             ware.core_celsius, ware.moisture_percent, ware.firing_minutes);
    } else {
      puts("    gap");
    }
    tunnel_drop_HistoryOrNone(&cart);
  }
}

static void show_report(const tunnel_Kiln *kiln, const tunnel_Report *report) {
  const tunnel_History *history = &report->history;
  tunnel_Str verdict = tunnel_Verdict_label(report->verdict);
  printf("cart %" PRId64 ": %.*s, fired for %.0f minutes\n", history->load.id, (int)verdict.size,
         verdict.data, history->latest.ware.firing_minutes);

  for (size_t i = 0; i < history->breaches.size; i++) {
    tunnel_Breach breach = history->breaches.data[i];
    tunnel_Str limit = tunnel_Limit_label(breach.limit);
    printf("    %.*s at position %" PRId64 " (%s), %" PRId64 " minutes in: surface %.0f, core %.0f\n",
           (int)limit.size, limit.data, breach.at.position,
           zone_names[reading_at(kiln, breach.at.position).zone],
           (breach.at.second - history->entered_at) / 60, breach.at.ware.surface_celsius,
           breach.at.ware.core_celsius);
  }
}

static const char *unit_of(tunnel_Limit limit) {
  bool is_firing = limit == tunnel_Limit_too_much_firing || limit == tunnel_Limit_too_little_firing;
  return is_firing ? "minutes" : "degrees";
}

static void show_margins(const tunnel_Kiln *kiln, const tunnel_History *history) {
  size_t count = sizeof history->margins.data / sizeof *history->margins.data;
  for (tunnel_Limit limit = 0; limit < count; limit++) {
    tunnel_Str label = tunnel_Limit_label(limit);
    printf("    margin %-17.*s ", (int)label.size, label.data);
    if (!history->margins.data[limit].is_some) {
      puts("   none");
      continue;
    }

    tunnel_Margin margin = history->margins.data[limit].value;
    printf("%7.1f %s at position %" PRId64 " (%s), %" PRId64 " minutes in\n", margin.room,
           unit_of(limit), margin.at.position, zone_names[reading_at(kiln, margin.at.position).zone],
           (margin.at.second - history->entered_at) / 60);
  }
}

// Shows an alarm, with the minutes and seconds since the upset began.
static void show_alarm(const tunnel_Kiln *kiln, const tunnel_Alarm *alarm) {
  int64_t seconds = tunnel_Kiln_now(kiln) - UPSET_SECOND;
  tunnel_Str kind = tunnel_AlarmKind_label(alarm->kind), limit = tunnel_Limit_label(alarm->limit);
  printf("alarm at %" PRId64 ":%02" PRId64 ": %.*s %.*s, cart %" PRId64 " at position %" PRId64
         " (%s), margin %.1f %s\n",
         seconds / 60, seconds % 60, (int)limit.size, limit.data, (int)kind.size, kind.data,
         alarm->id, alarm->position, zone_names[reading_at(kiln, alarm->position).zone],
         alarm->margin.room, unit_of(alarm->limit));
}

// Lets all of the seconds pass, and shows each alarm as it comes.
static void watch(tunnel_Kiln *kiln, int64_t seconds) {
  do {
    tunnel_WatchOrRefusal watched = tunnel_Kiln_watch(kiln, seconds);
    if (watched.kind != tunnel_WatchOrRefusal_ok) refused(watched.failed);
    for (size_t i = 0; i < watched.ok.alarms.size; i++) show_alarm(kiln, &watched.ok.alarms.data[i]);
    fflush(stdout);
    seconds -= watched.ok.seconds;
    tunnel_drop_Watch(&watched.ok);
  } while (seconds > 0);
}

static bool holds_a_spoiled_cart(const tunnel_Kiln *kiln) {
  for (int64_t position = 0; position < tunnel_Kiln_length(kiln); position++) {
    tunnel_HistoryOrNone cart = tunnel_Kiln_cart_at(kiln, position).ok;
    bool is_spoiled = cart.is_some && cart.value.breaches.size > 0;
    tunnel_drop_HistoryOrNone(&cart);
    if (is_spoiled) return true;
  }
  return false;
}

// Whether the kiln has recovered, now that this cart has come out.
static bool has_recovered(const tunnel_Kiln *kiln, const tunnel_Report *report) {
  return report->history.load.id >= SETTLING_CARTS + FOLLOWING_CARTS &&
         report->verdict == tunnel_Verdict_sound && !holds_a_spoiled_cart(kiln);
}

typedef enum { GOING_ON, RECOVERED, GAVE_UP } Progress;

// Shows what a push sent out, frees it, and returns where that leaves the drill.
static Progress unload(const tunnel_Kiln *kiln, Drill drill, tunnel_ReportOrNone out) {
  Progress progress = GOING_ON;
  if (out.is_some) {
    show_report(kiln, &out.value);
    if (drill.has_alarms) show_margins(kiln, &out.value.history);
    if (has_recovered(kiln, &out.value)) progress = RECOVERED;
    else if (out.value.history.load.id == LAST_CART) progress = GAVE_UP;
  }
  tunnel_drop_ReportOrNone(&out);
  return progress;
}

static void pass_time(tunnel_Kiln *kiln, Drill drill, int64_t seconds) {
  if (drill.has_alarms) watch(kiln, seconds);
  else run(kiln, seconds);
}

// Brings a new kiln to steady running, and shows nothing.
static void settle(tunnel_Kiln *kiln) {
  for (int64_t id = 1; id <= SETTLING_CARTS; id++) {
    tunnel_ReportOrNone out = push(kiln, id);
    tunnel_drop_ReportOrNone(&out);
    run(kiln, PUSH_SECONDS);
  }
}

static void set_alarms(tunnel_Kiln *kiln) {
  for (int i = 0; i < ALARM_COUNT; i++) {
    tunnel_NothingOrRefusal set = tunnel_Kiln_set_alarm(kiln, alarms[i].limit, alarms[i].distance);
    if (set.kind != tunnel_NothingOrRefusal_ok) refused(set.failed);
  }
}

static void upset(tunnel_Kiln *kiln, Drill drill) {
  for (int64_t i = 0; i < drill.gaps; i++) {
    unload(kiln, drill, tunnel_Kiln_push_gap(kiln));  // These carts are too early to end a drill.
    pass_time(kiln, drill, PUSH_SECONDS);
  }
  pass_time(kiln, drill, drill.stopped_minutes * 60);
}

// Pushes on after the upset, until the kiln has recovered or the last cart is out.
static void follow_carts(tunnel_Kiln *kiln, Drill drill) {
  for (int64_t id = SETTLING_CARTS + 1;; id++) {
    Progress progress = unload(kiln, drill, push(kiln, id));
    if (progress == GAVE_UP) printf("the kiln hadn't recovered by cart %d\n", LAST_CART);
    if (progress != GOING_ON) return;
    pass_time(kiln, drill, PUSH_SECONDS);
  }
}

static void run_drill(tunnel_Kiln *kiln, Drill drill) {
  settle(kiln);
  if (drill.has_alarms) set_alarms(kiln);
  upset(kiln, drill);
  show_kiln(kiln);
  follow_carts(kiln, drill);
}

static _Noreturn void usage(void) {
  fputs("usage: trainer steady | gap POSITIONS | stoppage MINUTES | alarms MINUTES\n", stderr);
  exit(2);
}

static int64_t count_from(const char *text) {
  char *end;
  long long count = strtoll(text, &end, 10);
  if (end == text || *end || count < 0 || count > INT64_MAX / 60) usage();
  return count;
}

static Drill drill_from(int argc, char **argv) {
  if (argc == 2 && !strcmp(argv[1], "steady")) return (Drill){0};
  if (argc != 3) usage();

  int64_t count = count_from(argv[2]);
  if (!strcmp(argv[1], "gap")) return (Drill){.gaps = count};
  if (!strcmp(argv[1], "stoppage")) return (Drill){.stopped_minutes = count};
  if (!strcmp(argv[1], "alarms")) return (Drill){.stopped_minutes = count, .has_alarms = true};
  usage();
}

int main(int argc, char **argv) {
  Drill drill = drill_from(argc, argv);

  tunnel_KilnOrRefusal made =
      tunnel_Kiln_new((tunnel_ZoneSlice){zones, ZONE_COUNT}, HALL_CELSIUS, AIR_KG_PER_SECOND);
  if (made.kind != tunnel_KilnOrRefusal_ok) refused(made.failed);
  run_drill(&made.ok, drill);
  tunnel_drop_Kiln(&made.ok);

  if (fflush(stdout) || ferror(stdout)) {
    fputs("trainer: couldn't write the results\n", stderr);
    return 1;
  }
  return 0;
}
