// Tests the built library through its C interface.
#include "works.h"

#include <math.h>
#include <stdio.h>
#include <stdlib.h>
#include <string.h>

#define CHECK(condition)                                                  \
  do {                                                                    \
    if (!(condition)) {                                                   \
      fprintf(stderr, "%s:%d: failed: %s\n", __FILE__, __LINE__, #condition); \
      exit(1);                                                            \
    }                                                                     \
  } while (0)

// LONGEST is the most positions that a kiln can have.
enum { LONGEST = 1000, HOUR = 3600, LIMIT_COUNT = tunnel_Limit_too_little_firing + 1 };

static tunnel_Kiln kiln_of(const tunnel_Zone *layout, size_t count) {
  tunnel_KilnOrRefusal made =
      tunnel_Kiln_new((tunnel_ZoneSlice){layout, count}, HALL_CELSIUS, AIR_KG_PER_SECOND);
  CHECK(made.kind == tunnel_KilnOrRefusal_ok);
  return made.ok;
}

static void run(tunnel_Kiln *kiln, int64_t seconds) {
  CHECK(tunnel_Kiln_run(kiln, seconds).kind == tunnel_NothingOrRefusal_ok);
}

static tunnel_ReportOrNone push(tunnel_Kiln *kiln, tunnel_Load load) {
  tunnel_ReportOrNoneOrRefusal pushed = tunnel_Kiln_push(kiln, &load);
  CHECK(pushed.kind == tunnel_ReportOrNoneOrRefusal_ok);
  return pushed.ok;
}

// Every other cart holds a product that slumps below the firing zone's setpoint.
static void neighbors_are_judged_by_their_own_limits(void) {
  tunnel_Kiln kiln = kiln_of(zones, ZONE_COUNT);
  int64_t length = tunnel_Kiln_length(&kiln);
  for (int64_t id = 0; id < length + 60; id++) {
    tunnel_Load load = basins(id);
    if (id % 2) load.product.limits.peak_celsius = 1190;
    tunnel_ReportOrNone out = push(&kiln, load);
    CHECK(out.is_some == (id >= length));

    const tunnel_History *history = &out.value.history;
    if (out.is_some) {
      CHECK(history->load.id == id - length);
      CHECK(history->latest.second - history->entered_at == length * PUSH_SECONDS);
      CHECK(history->departures.size == (size_t)length);
    }

    bool is_settled = id >= length + 40;
    if (is_settled && history->load.id % 2) {
      CHECK(out.value.verdict == tunnel_Verdict_overfired && history->breaches.size == 1);
      tunnel_Breach breach = history->breaches.data[0];
      CHECK(breach.limit == tunnel_Limit_too_hot);
      CHECK(tunnel_Kiln_reading_at(&kiln, breach.at.position).ok.zone == FIRING);
    } else if (is_settled) {
      CHECK(out.value.verdict == tunnel_Verdict_sound && history->breaches.size == 0);
    }

    tunnel_drop_ReportOrNone(&out);
    run(&kiln, PUSH_SECONDS);
  }
  tunnel_drop_Kiln(&kiln);
}

static void a_typing_mistake_is_refused_and_the_kiln_goes_on(void) {
  tunnel_Kiln kiln = kiln_of(zones, ZONE_COUNT);
  CHECK(!push(&kiln, basins(7)).is_some);

  tunnel_Burner typo = {.setpoint_celsius = 12000, .max_kw = 200};
  tunnel_NothingOrRefusal set = tunnel_Kiln_set_burner(&kiln, FIRING, &typo);
  CHECK(set.kind == tunnel_NothingOrRefusal_failed);
  tunnel_Text message = tunnel_Refusal_message(&set.failed);
  const char *wanted = "setpoint_celsius must be from -50 to 2000";
  CHECK(message.size == strlen(wanted) && !memcmp(message.data, wanted, message.size));
  tunnel_drop_Text(&message);

  tunnel_Load blank = {0};
  CHECK(tunnel_Kiln_push(&kiln, &blank).kind == tunnel_ReportOrNoneOrRefusal_failed);
  CHECK(tunnel_Kiln_run(&kiln, -1).failed.kind == tunnel_Refusal_negative_time);
  CHECK(tunnel_Kiln_watch(&kiln, -1).failed.kind == tunnel_Refusal_negative_time);
  CHECK(tunnel_Kiln_set_alarm(&kiln, tunnel_Limit_steam, NAN).failed.out_of_range ==
        tunnel_Setting_warning_distance);
  CHECK(tunnel_Kiln_clear_alarm(&kiln, tunnel_Limit_hot_exit).failed.kind ==
        tunnel_Refusal_no_such_alarm);
  CHECK(tunnel_Kiln_set_airflow(&kiln, -1).failed.out_of_range == tunnel_Setting_air_kg_per_second);
  CHECK(tunnel_Kiln_cart_at(&kiln, INT64_MIN).failed.kind == tunnel_Refusal_no_such_position);

  run(&kiln, 60);
  tunnel_HistoryOrNone cart = tunnel_Kiln_cart_at(&kiln, 0).ok;
  CHECK(cart.is_some && cart.value.load.id == 7 && cart.value.latest.second == 60);
  tunnel_drop_HistoryOrNone(&cart);
  tunnel_drop_Kiln(&kiln);
}

// Stretches a zone to the longest kiln, and fills it with loads 0 to 999 before any time passes.
static tunnel_Kiln full_longest_kiln(tunnel_Zone zone, tunnel_Load (*load_of)(int64_t number)) {
  zone.positions = LONGEST;
  tunnel_Kiln kiln = kiln_of(&zone, 1);
  for (int64_t number = 0; number < LONGEST; number++) CHECK(!push(&kiln, load_of(number)).is_some);
  return kiln;
}

static void the_longest_kiln_keeps_its_order_through_a_stoppage(void) {
  tunnel_Kiln kiln = full_longest_kiln(zones[FIRING], basins);

  run(&kiln, HOUR);
  for (int64_t id = 0; id < LONGEST; id++) {
    tunnel_ReportOrNone out = tunnel_Kiln_push_gap(&kiln);
    CHECK(out.is_some && out.value.history.load.id == id);
    CHECK(out.value.verdict == tunnel_Verdict_crack_risk);
    CHECK(out.value.history.breaches.data[0].at.position == LONGEST - 1 - id);
    tunnel_drop_ReportOrNone(&out);
  }
  CHECK(tunnel_Kiln_now(&kiln) == HOUR);
  tunnel_drop_Kiln(&kiln);
}

// The sample works, after carts 1 to 120 have gone in on time.
static tunnel_Kiln settled_works(void) {
  tunnel_Kiln kiln = kiln_of(zones, ZONE_COUNT);
  for (int64_t id = 1; id <= 120; id++) {
    tunnel_ReportOrNone out = push(&kiln, basins(id));
    tunnel_drop_ReportOrNone(&out);
    run(&kiln, PUSH_SECONDS);
  }
  return kiln;
}

// Pushes on, on time, until a cart that's in the kiln leaves, and returns its report.
static tunnel_Report report_of(tunnel_Kiln *kiln, int64_t id) {
  for (int64_t pushes = 0;; pushes++) {
    CHECK(pushes < tunnel_Kiln_length(kiln));
    tunnel_ReportOrNone out = push(kiln, basins(0));
    run(kiln, PUSH_SECONDS);
    if (out.is_some && out.value.history.load.id == id) return out.value;
    tunnel_drop_ReportOrNone(&out);
  }
}

// Whether the margin rounds to `room` at one decimal place, and was reached at this position.
static bool has_margin(const tunnel_Report *report, tunnel_Limit limit, double room, int position) {
  tunnel_MarginOrNone margin = report->history.margins.data[limit];
  return margin.is_some && fabs(margin.value.room - room) <= 0.05 &&
         margin.value.at.position == position;
}

static void steady_running_passes_close_to_three_limits(void) {
  tunnel_Kiln kiln = settled_works();
  tunnel_Report report = report_of(&kiln, 79);
  CHECK(report.verdict == tunnel_Verdict_sound);
  CHECK(has_margin(&report, tunnel_Limit_quartz_shock, 2.5, 28));
  CHECK(has_margin(&report, tunnel_Limit_heating_shock, 6.4, 18));
  CHECK(has_margin(&report, tunnel_Limit_cooling_shock, 9.3, 24));
  tunnel_drop_Report(&report);
  tunnel_drop_Kiln(&kiln);
}

static void margins_tell_a_bad_shock_from_a_slight_one(void) {
  const struct {
    int64_t id;
    double room;
    tunnel_Verdict verdict;
  } carts[] = {
      {97, -128.1, tunnel_Verdict_crack_risk},
      {115, -0.6, tunnel_Verdict_crack_risk},
      {116, 0.1, tunnel_Verdict_sound},
  };

  tunnel_Kiln kiln = settled_works();
  run(&kiln, 180 * 60);
  for (size_t i = 0; i < sizeof carts / sizeof *carts; i++) {
    tunnel_Report report = report_of(&kiln, carts[i].id);
    CHECK(report.verdict == carts[i].verdict);
    CHECK(has_margin(&report, tunnel_Limit_cooling_shock, carts[i].room, 24));
    tunnel_drop_Report(&report);
  }
  tunnel_drop_Kiln(&kiln);
}

static void hold_zone_at(tunnel_Kiln *kiln, int zone, double celsius) {
  tunnel_Burner burner = {.setpoint_celsius = celsius, .max_kw = zones[zone].burner.max_kw};
  CHECK(tunnel_Kiln_set_burner(kiln, zone, &burner).kind == tunnel_NothingOrRefusal_ok);
}

static void a_warning_comes_in_time_to_save_the_carts_in_the_fire(void) {
  for (int is_heeded = 0; is_heeded <= 1; is_heeded++) {
    tunnel_Kiln kiln = settled_works();
    CHECK(tunnel_Kiln_set_alarm(&kiln, tunnel_Limit_too_much_firing, 40).kind ==
          tunnel_NothingOrRefusal_ok);

    tunnel_WatchOrRefusal watched = tunnel_Kiln_watch(&kiln, 180 * 60);
    CHECK(watched.kind == tunnel_WatchOrRefusal_ok && watched.ok.alarms.size == 1);
    int64_t passed = watched.ok.seconds;
    CHECK(33 * 60 < passed && passed <= 34 * 60);
    tunnel_Alarm alarm = watched.ok.alarms.data[0];
    CHECK(alarm.id == 98 && alarm.position == 22);
    CHECK(alarm.limit == tunnel_Limit_too_much_firing && alarm.kind == tunnel_AlarmKind_warning);
    tunnel_drop_Watch(&watched.ok);

    for (int zone = RAMP; zone <= FIRING && is_heeded; zone++) hold_zone_at(&kiln, zone, 1080);
    run(&kiln, 180 * 60 - passed);
    for (int zone = RAMP; zone <= FIRING; zone++) {
      hold_zone_at(&kiln, zone, zones[zone].burner.setpoint_celsius);
    }

    for (int64_t id = 79; id <= 120; id++) {
      tunnel_Report report = report_of(&kiln, id);
      bool is_overfired = report.history.margins.data[tunnel_Limit_too_much_firing].value.room < 0;
      CHECK(is_overfired == (!is_heeded && 98 <= id && id <= 101));
      tunnel_drop_Report(&report);
    }
    tunnel_drop_Kiln(&kiln);
  }
}

static tunnel_Load basins_that_share_an_id(int64_t number) {
  (void)number;
  return basins(7);
}

static void every_cart_of_the_longest_kiln_gives_each_alarm_once(void) {
  tunnel_Kiln kiln = full_longest_kiln(zones[FIRING], basins_that_share_an_id);
  for (int i = 0; i < ALARM_COUNT; i++) {
    CHECK(tunnel_Kiln_set_alarm(&kiln, alarms[i].limit, 1e9).kind == tunnel_NothingOrRefusal_ok);
  }

  static bool is_given[LONGEST][ALARM_COUNT][2];
  while (tunnel_Kiln_now(&kiln) < HOUR) {
    tunnel_WatchOrRefusal watched = tunnel_Kiln_watch(&kiln, HOUR - tunnel_Kiln_now(&kiln));
    CHECK(watched.kind == tunnel_WatchOrRefusal_ok);
    for (size_t i = 0; i < watched.ok.alarms.size; i++) {
      tunnel_Alarm alarm = watched.ok.alarms.data[i];
      CHECK(!is_given[alarm.position][alarm.limit][alarm.kind]);
      is_given[alarm.position][alarm.limit][alarm.kind] = true;
    }
    tunnel_drop_Watch(&watched.ok);
  }

  for (int64_t position = 0; position < LONGEST; position++) {
    CHECK(is_given[position][tunnel_Limit_heating_shock][tunnel_AlarmKind_warning]);
    tunnel_HistoryOrNone cart = tunnel_Kiln_cart_at(&kiln, position).ok;
    CHECK(cart.value.breaches.size > 0);
    for (tunnel_Limit limit = 0; limit < ALARM_COUNT; limit++) {
      bool is_broken = false;
      for (size_t i = 0; i < cart.value.breaches.size; i++) {
        is_broken |= cart.value.breaches.data[i].limit == limit;
      }
      CHECK(is_given[position][limit][tunnel_AlarmKind_broken] == is_broken);
    }
    tunnel_drop_HistoryOrNone(&cart);
  }
  tunnel_drop_Kiln(&kiln);
}

static tunnel_ReportOrNone push_again(tunnel_Kiln *kiln, const tunnel_Report *report) {
  tunnel_ReportOrNoneOrRefusal pushed = tunnel_Kiln_push_again(kiln, report);
  CHECK(pushed.kind == tunnel_ReportOrNoneOrRefusal_ok);
  return pushed.ok;
}

// Whether the load's firing rounds to `minutes` at one decimal place.
static bool has_firing(const tunnel_Report *report, double minutes) {
  return fabs(report->history.latest.ware.firing_minutes - minutes) <= 0.05;
}

static void a_cart_from_a_cool_fire_comes_out_sound_the_second_time(void) {
  tunnel_Kiln kiln = settled_works();
  hold_zone_at(&kiln, FIRING, 1160);

  tunnel_Report underfired[3];
  int count = 0;
  for (int64_t id = 121; id <= 180; id++) {
    if (id == 127) hold_zone_at(&kiln, FIRING, 1200);
    tunnel_ReportOrNone out = push(&kiln, basins(id));
    CHECK(out.is_some);
    if (out.value.verdict == tunnel_Verdict_underfired) {
      CHECK(count < 3 && out.value.history.load.id == 102 + count);
      underfired[count++] = out.value;
    } else {
      tunnel_drop_ReportOrNone(&out);
    }
    run(&kiln, PUSH_SECONDS);
  }
  CHECK(count == 3);

  tunnel_ReportOrNone out = push_again(&kiln, &underfired[1]);
  CHECK(out.is_some && out.value.history.load.id == 139);
  for (int64_t id = 181; id <= 222; id++) {
    tunnel_drop_ReportOrNone(&out);
    run(&kiln, PUSH_SECONDS);
    out = push(&kiln, basins(id));
  }
  CHECK(out.is_some && out.value.history.load.id == 103);
  CHECK(out.value.verdict == tunnel_Verdict_sound && has_firing(&out.value, 109.4));
  tunnel_drop_ReportOrNone(&out);
  tunnel_drop_Kiln(&kiln);

  // The reports are still the trainer's, whole.
  const double minutes[] = {29.9, 28.8, 28.8};
  for (int i = 0; i < count; i++) {
    const tunnel_History *history = &underfired[i].history;
    CHECK(underfired[i].verdict == tunnel_Verdict_underfired);
    CHECK(has_firing(&underfired[i], minutes[i]) && history->departures.size == 42);
    CHECK(history->breaches.data[0].limit == tunnel_Limit_too_little_firing);
    tunnel_drop_Report(&underfired[i]);
  }
}

static void a_cracked_or_mistyped_report_is_refused_and_the_kiln_goes_on(void) {
  tunnel_Kiln kiln = settled_works();
  run(&kiln, 180 * 60);
  tunnel_Report cracked = report_of(&kiln, 97);
  tunnel_Report mistyped = {.history = {.load = basins(1), .latest.ware.firing_minutes = NAN}};
  CHECK(tunnel_Kiln_push_again(&kiln, &cracked).failed.kind == tunnel_Refusal_crack_risk_on_record);
  CHECK(tunnel_Kiln_push_again(&kiln, &mistyped).failed.kind == tunnel_Refusal_impossible_firing);
  tunnel_drop_Report(&cracked);

  tunnel_ReportOrNone out = tunnel_Kiln_push_gap(&kiln);
  CHECK(out.is_some && out.value.history.load.id == 98);
  tunnel_drop_ReportOrNone(&out);
  tunnel_drop_Kiln(&kiln);
}

// A kiln of one position, held at 1,200 C.
static tunnel_Kiln held_kiln(void) {
  const tunnel_Zone zone = ZONE(1, 1200, 1e6, 0);
  tunnel_Kiln kiln = kiln_of(&zone, 1);
  CHECK(tunnel_Kiln_set_airflow(&kiln, 0).kind == tunnel_NothingOrRefusal_ok);
  run(&kiln, 1);
  return kiln;
}

// Fires a load that can't crack, for too short a time.
static tunnel_Report underfired_in(tunnel_Kiln *kiln) {
  tunnel_Load load = basins(1);
  tunnel_Limits *limits = &load.product.limits;
  load.moisture_percent = 0;
  limits->heating_spread = limits->cooling_spread = limits->quartz_spread = 3000;
  limits->exit_celsius = 2000;
  CHECK(!push(kiln, load).is_some);
  run(kiln, 2400);
  tunnel_ReportOrNone out = tunnel_Kiln_push_gap(kiln);
  CHECK(out.is_some && out.value.verdict == tunnel_Verdict_underfired);
  return out.value;
}

// Hands a report back to an empty kiln of one position, with one of its seconds or positions set to
// `value`. Unless that's negative, it has to go in now, with the firing that it left with.
static void check_hand_back(tunnel_Kiln *kiln, tunnel_Report *report, int64_t *figure, int64_t value) {
  int64_t original = *figure, now = tunnel_Kiln_now(kiln);
  *figure = value;
  tunnel_ReportOrNoneOrRefusal pushed = tunnel_Kiln_push_again(kiln, report);
  *figure = original;
  CHECK((pushed.kind == tunnel_ReportOrNoneOrRefusal_ok) == (value >= 0));

  tunnel_ReportOrNone out = tunnel_Kiln_push_gap(kiln);
  CHECK(out.is_some == (value >= 0));
  if (out.is_some) {
    const tunnel_History *again = &out.value.history;
    CHECK(again->latest.ware.firing_minutes == report->history.latest.ware.firing_minutes);
    CHECK(again->entered_at == now);
  }
  tunnel_drop_ReportOrNone(&out);
}

static void a_damaged_second_or_position_never_ends_the_program(void) {
  tunnel_Kiln kiln = held_kiln();
  tunnel_Report report = underfired_in(&kiln);
  CHECK(has_firing(&report, 25.7) && tunnel_Kiln_now(&kiln) == 2401);

  tunnel_History *history = &report.history;
  tunnel_Snapshot *moments[3 + LIMIT_COUNT] = {&history->latest, &history->departures.data[0],
                                               &history->breaches.data[0].at};
  int count = 3;
  for (tunnel_Limit limit = 0; limit < LIMIT_COUNT; limit++) {
    tunnel_MarginOrNone *margin = &history->margins.data[limit];
    if (margin->is_some) moments[count++] = &margin->value.at;
  }

  const int64_t values[] = {INT64_MIN, -1, 0, 1000, (INT64_C(1) << 56) + 1, INT64_MAX};
  for (size_t i = 0; i < sizeof values / sizeof *values; i++) {
    check_hand_back(&kiln, &report, &history->entered_at, values[i]);
    for (int at = 0; at < count; at++) {
      check_hand_back(&kiln, &report, &moments[at]->second, values[i]);
      check_hand_back(&kiln, &report, &moments[at]->position, values[i]);
    }
  }
  tunnel_drop_Report(&report);
  tunnel_drop_Kiln(&kiln);
}

static void every_cart_of_the_longest_kiln_goes_round_again_in_order(void) {
  tunnel_Kiln kiln = full_longest_kiln(zones[FINAL_COOLING], basins);

  tunnel_ReportOrNone out = push(&kiln, basins(LONGEST));
  for (int64_t pushes = 1; pushes <= 2 * LONGEST; pushes++) {
    tunnel_ReportOrNone next = push_again(&kiln, &out.value);
    tunnel_drop_ReportOrNone(&out);
    out = next;
    CHECK(out.is_some && out.value.history.load.id == pushes % (LONGEST + 1));
    CHECK(out.value.history.departures.size == LONGEST);
  }
  tunnel_drop_ReportOrNone(&out);
  tunnel_drop_Kiln(&kiln);
}

int main(void) {
  neighbors_are_judged_by_their_own_limits();
  a_typing_mistake_is_refused_and_the_kiln_goes_on();
  the_longest_kiln_keeps_its_order_through_a_stoppage();
  steady_running_passes_close_to_three_limits();
  margins_tell_a_bad_shock_from_a_slight_one();
  a_warning_comes_in_time_to_save_the_carts_in_the_fire();
  every_cart_of_the_longest_kiln_gives_each_alarm_once();
  a_cart_from_a_cool_fire_comes_out_sound_the_second_time();
  a_cracked_or_mistyped_report_is_refused_and_the_kiln_goes_on();
  a_damaged_second_or_position_never_ends_the_program();
  every_cart_of_the_longest_kiln_goes_round_again_in_order();
  return 0;
}
