// Pushes a cart into the sample kiln every 20 minutes, and shows each tenth one that comes out.
#include "works.h"

#include <stdio.h>

int main(void) {
  tunnel_KilnOrRefusal made =
      tunnel_Kiln_new((tunnel_ZoneSlice){zones, ZONE_COUNT}, HALL_CELSIUS, AIR_KG_PER_SECOND);
  if (made.kind != tunnel_KilnOrRefusal_ok) return 1;
  tunnel_Kiln *kiln = &made.ok;

  for (int id = 1; id <= 100; id++) {
    tunnel_Load load = basins(id);
    tunnel_ReportOrNoneOrRefusal out = tunnel_Kiln_push(kiln, &load);
    if (out.kind != tunnel_ReportOrNoneOrRefusal_ok) return 1;

    const tunnel_Report *report = &out.ok.value;
    if (out.ok.is_some && report->history.load.id % 10 == 0) {
      tunnel_Str verdict = tunnel_Verdict_label(report->verdict);
      printf("cart %d: %.*s\n", (int)report->history.load.id, (int)verdict.size, verdict.data);
    }
    tunnel_drop_ReportOrNone(&out.ok);

    if (tunnel_Kiln_run(kiln, PUSH_SECONDS).kind != tunnel_NothingOrRefusal_ok) return 1;
  }
  tunnel_drop_Kiln(kiln);
}
