# tunnel

A library that pushes carts of ceramic basins through a tunnel kiln, for a trainer written in C. The
trainer gives it zones, loads, limits and push times. It carries hot air against the carts, and
tracks each load's surface and core temperatures, drying and firing. Each cart emerges with a
verdict, its firing curve, and the place where it first broke each limit.

## Try it

    stet release tunnel.stet --lib c -o dist/c
    cc -O2 -iquote dist/c hosts/c/trainer.c dist/c/libtunnel.a -pthread -o dist/trainer
    dist/trainer steady
    dist/trainer gap 4
    dist/trainer stoppage 180

Each drill prints the kiln, and then the carts as they come out. After the three-hour stoppage:

    cart 98: crack_risk, fired for 260 minutes
        too_much_firing at position 22 (firing), 533 minutes in: surface 1200, core 1200
        cooling_shock at position 24 (slow cooling), 660 minutes in: surface 1007, core 1078

The kiln and the product are in hosts/c/works.h. They're made up, so put your own figures there.

## Call it

dist/c/tunnel.h documents every call and field. Build this like the trainer, adding `-iquote hosts/c`.

```c
#include "works.h"
#include <stdio.h>

int main(void) {
  tunnel_KilnOrRefusal made = tunnel_Kiln_new((tunnel_ZoneSlice){zones, ZONE_COUNT}, 20, 0.25);
  if (made.kind != tunnel_KilnOrRefusal_ok) return 1;
  tunnel_Kiln *kiln = &made.ok;

  for (int id = 1; id <= 100; id++) {
    tunnel_Load load = basins(id);
    tunnel_ReportOrNoneOrRefusal out = tunnel_Kiln_push(kiln, &load);
    if (out.kind != tunnel_ReportOrNoneOrRefusal_ok) return 1;
    if (out.ok.is_some) {
      tunnel_Str verdict = tunnel_Verdict_label(out.ok.value.verdict);
      printf("%d: %.*s\n", (int)out.ok.value.history.load.id, (int)verdict.size, verdict.data);
    }
    tunnel_drop_ReportOrNone(&out.ok);
    if (tunnel_Kiln_run(kiln, 20 * 60).kind != tunnel_NothingOrRefusal_ok) return 1;
  }
  tunnel_drop_Kiln(kiln);
}
```

The first carts come out spoiled, since nothing ahead of them has warmed the cooling air.

| `tunnel_Kiln_…` | What it does |
|-|-|
| `new` | Makes a cold, empty kiln. Position 0 is the entrance |
| `push`, `push_gap` | Moves every cart along, and returns the report of one that leaves |
| `run` | Lets seconds pass. A stoppage is a long run between pushes |
| `set_burner`, `set_airflow` | Changes a zone's burners, or the fan |
| `reading_at`, `cart_at`, `length`, `now` | Reads the kiln, for the control screens |

Free each kiln, report, history and message with its `tunnel_drop_…`, and use a kiln from one thread
at a time. A number that's out of range is refused, and `tunnel_Refusal_message` gives its range.

| Limit | Broken when | Verdict |
|-|-|-|
| `steam` | Surface or core is above `dry_by_celsius`, with more water than `dry_percent` | `crack_risk` |
| `heating_shock` | The surface is more than `heating_spread` above the core | `crack_risk` |
| `cooling_shock` | The surface is more than `cooling_spread` below the core | `crack_risk` |
| `quartz_shock` | They differ by more than `quartz_spread`, with any of the wall from 553 to 593 C | `crack_risk` |
| `too_hot` | Surface or core is above `peak_celsius` | `overfired` |
| `too_much_firing` | Firing is above `max_firing_minutes` | `overfired` |
| `hot_exit` | It leaves with surface or core above `exit_celsius` | `crack_risk` |
| `too_little_firing` | It leaves with firing below `min_firing_minutes` | `underfired` |

`crack_risk` outranks `overfired`, which outranks `underfired`. A load that broke nothing is `sound`.

## What's proved

- A push moves every cart along by one position and reports the one that was last, and no other call
  moves a cart. So carts leave in the order they entered.
- A load is judged against its own product's limits as it enters and after every second, including
  stoppages, and against the last two limits as it leaves.
- A report lists each limit that was broken, once, with the second and the position at which it was
  first broken, earliest first. It lists no others, and its verdict is the worst of them.
- Nothing recorded is ever erased or changed, and a recorded crack risk is always the verdict.
- A refused call changes nothing.

## What's only tested

- The conditions in the table above. The proofs take them as the code has them, apart from showing
  that a sound load kept its heating spread and both firing limits.
- The temperatures, drying and firing. Tests compare them with textbook answers and with a finer
  solution, check that energy balances, and try the ends of every range. They haven't been compared
  with a real kiln.
- The values in the firing curve, which numbers are refused, and the C programs.

The clock's overflow, after two billion years, is checked at run time.
