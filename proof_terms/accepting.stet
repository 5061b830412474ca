// Which inputs a kiln has to accept. These are the terms of the claims in tunnel.stet, and none of
// this runs. The ranges themselves are those in the `Setting` table.

import ../inputs { Burner, Limits, Load, Product, Setting, Zone }
import ../record { Report, Snapshot }
import ./judging { is_verdict }

// No range has NaN in it.
pub spec fn allows(setting: Setting, value: F64) -> Bool { setting.low <= value <= setting.high }

pub spec fn is_valid_burner(burner: Burner) -> Bool {
  allows(:setpoint_celsius, burner.setpoint_celsius) and allows(:max_kw, burner.max_kw)
}

pub spec fn is_valid_zone(zone: Zone) -> Bool {
  1 <= zone.positions <= 1000
    and is_valid_burner(zone.burner)
    and allows(:lining_kj_per_degree, zone.lining_kj_per_degree)
    and allows(:loss_watts_per_degree, zone.loss_watts_per_degree)
}

pub spec fn positions_in(zones: [Zone]) -> Int { zones.sum(zone => zone.positions) }

pub spec fn is_valid_layout(zones: [Zone]) -> Bool {
  (every zone in zones { is_valid_zone(zone) }) and 1 <= positions_in(zones) <= 1000
}

spec fn are_valid_limits(limits: Limits) -> Bool {
  allows(:dry_by_celsius, limits.dry_by_celsius)
    and allows(:dry_percent, limits.dry_percent)
    and allows(:heating_spread, limits.heating_spread)
    and allows(:cooling_spread, limits.cooling_spread)
    and allows(:quartz_spread, limits.quartz_spread)
    and allows(:peak_celsius, limits.peak_celsius)
    and allows(:min_firing_minutes, limits.min_firing_minutes)
    and allows(:max_firing_minutes, limits.max_firing_minutes)
    and allows(:exit_celsius, limits.exit_celsius)
    and limits.min_firing_minutes <= limits.max_firing_minutes
}

spec fn is_valid_product(product: Product) -> Bool {
  allows(:wall_mm, product.wall_mm)
    and allows(:conductivity, product.conductivity)
    and allows(:specific_heat, product.specific_heat)
    and allows(:drying_minutes, product.drying_minutes)
    and allows(:maturing_celsius, product.maturing_celsius)
    and allows(:doubling_degrees, product.doubling_degrees)
    and are_valid_limits(product.limits)
}

pub spec fn is_valid_load(load: Load) -> Bool {
  is_valid_product(load.product)
    and allows(:dry_kg, load.dry_kg)
    and allows(:area_m2, load.area_m2)
    and allows(:celsius, load.celsius)
    and allows(:moisture_percent, load.moisture_percent)
}

pub spec fn is_valid_report(report: Report) -> Bool {
  left = report.history.latest.ware
  is_valid_load(report.history.load)
    and 0.0 <= left.moisture_percent <= 100.0
    and left.firing_minutes.is_finite()
    and not left.firing_minutes < 0.0
    and report.history.entered_at >= 0
    and is_valid_moment(report.history.latest)
    and (every point in report.history.departures { is_valid_moment(point) })
    and (every breach in report.history.breaches { is_valid_moment(breach.at) })
    and every slot in report.history.margins {
      if slot is some(margin) { is_valid_moment(margin.at) }
    }
}

spec fn is_valid_moment(moment: Snapshot) -> Bool { moment.second >= 0 and moment.position >= 0 }

// A trainer can change a report, so its verdict and its breaches may disagree. Either one counts.
pub spec fn has_crack_risk(report: Report) -> Bool {
  report.verdict == :crack_risk or is_verdict(:crack_risk, report.history.breaches)
}

pub spec fn was_too_hot(report: Report) -> Bool {
  any breach in report.history.breaches { breach.limit == :too_hot }
}
