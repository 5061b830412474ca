// A sample works: a kiln of 42 positions, and the basins that it fires. Put your figures here.
#ifndef WORKS_H
#define WORKS_H

#include "tunnel.h"

enum { PUSH_SECONDS = 20 * 60, ZONE_COUNT = 7 };
enum { DRYING, PREHEAT, RAMP, FIRING, TEMPERING, SLOW_COOLING, FINAL_COOLING };

#define HALL_CELSIUS 20.0
#define AIR_KG_PER_SECOND 0.25

static const char *const zone_names[ZONE_COUNT] = {
    "drying", "preheat", "ramp", "firing", "tempering", "slow cooling", "final cooling",
};

#define ZONE(count, setpoint, kw, loss)                                           \
  {.positions = count, .burner = {.setpoint_celsius = setpoint, .max_kw = kw},    \
   .lining_kj_per_degree = 300, .loss_watts_per_degree = loss}

// The small burners at the start run flat out, which gives a smooth ramp. The one in TEMPERING keeps
// the cooling air from striking ware that's straight out of the fire.
static const tunnel_Zone zones[ZONE_COUNT] = {
    [DRYING] = ZONE(6, 180, 5, 8),
    [PREHEAT] = ZONE(12, 1050, 8, 8),
    [RAMP] = ZONE(1, 1120, 150, 8),
    [FIRING] = ZONE(4, 1200, 200, 8),
    [TEMPERING] = ZONE(1, 1080, 200, 8),
    [SLOW_COOLING] = ZONE(11, 0, 0, 12),
    [FINAL_COOLING] = ZONE(7, 0, 0, 25),
};

static const tunnel_Product basin = {
    .wall_mm = 20,
    .conductivity = 0.6,
    .specific_heat = 1000,
    .drying_minutes = 15,
    .maturing_celsius = 1200,
    .doubling_degrees = 25,
    .limits = {.dry_by_celsius = 200, .dry_percent = 0.2,
               .heating_spread = 60, .cooling_spread = 70, .quartz_spread = 30,
               .peak_celsius = 1230, .min_firing_minutes = 40, .max_firing_minutes = 150,
               .exit_celsius = 200},
};

// The crew's alarms. Each distance is less than the margin that the basins have in steady running.
enum { ALARM_COUNT = 6 };
static const struct {
  tunnel_Limit limit;
  double distance;
} alarms[ALARM_COUNT] = {
    {tunnel_Limit_steam, 10},
    {tunnel_Limit_heating_shock, 5},
    {tunnel_Limit_cooling_shock, 5},
    {tunnel_Limit_quartz_shock, 2},
    {tunnel_Limit_too_hot, 20},
    {tunnel_Limit_too_much_firing, 40},
};

static inline tunnel_Load basins(int64_t id) {
  return (tunnel_Load){.id = id, .product = basin, .dry_kg = 400, .area_m2 = 20,
                       .celsius = HALL_CELSIUS, .moisture_percent = 1};
}

#endif
