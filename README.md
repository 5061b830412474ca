# tunnel

This library simulates a tunnel kiln, so that a crew can learn what a gap or a stoppage does to the
ceramic basins inside it. It's written in Stet, and the crew's training program calls it from C.

A tunnel kiln is a row of positions, and each holds one cart or a gap. Pushing a cart in moves every
other cart along, and sends the last one out. The air flows the other way.

Your program supplies the burner zones, the loads, their limits and the times of the pushes. The library
tracks each load's surface and core temperatures, its drying and its firing. Each cart comes out with a
report, which gives its verdict, its firing curve, how near it came to each limit, and where it first
broke any. Alarms can stop a run as a load nears a limit, and a load can be sent through again.

It's proved that carts keep their order, and that each load is judged rightly on the figures that the
model gives it. The physics behind those figures is only tested, and hasn't been compared with a real
kiln. The last four sections give the details.

## Run the sample trainer

You need `stet` and a C compiler. From the project's folder, these commands build the library and a
small trainer, and run its four drills.

    stet release tunnel.stet --lib c -o dist/c
    cc -O2 -iquote dist/c hosts/c/trainer.c dist/c/libtunnel.a -pthread -o dist/trainer
    dist/trainer steady
    dist/trainer gap 4
    dist/trainer stoppage 180
    dist/trainer alarms 180

Each drill first pushes 120 carts in, to bring the kiln to steady running. Then `steady` carries on,
`gap 4` leaves four positions empty, and `stoppage 180` stops the carts for 180 minutes. A drill prints
the kiln as it stands after that, and each cart as it comes out. This is one cart after the stoppage:

    cart 98: crack_risk, fired for 260 minutes
        too_much_firing at position 22 (firing), 533 minutes in: surface 1200, core 1200
        cooling_shock at position 24 (slow cooling), 660 minutes in: surface 1007, core 1078

The `alarms` drill is that stoppage with every alarm on. It shows them as they come, in minutes and
seconds since the carts stopped, and each cart's margins as it leaves:

    alarm at 33:12: too_much_firing warning, cart 98 at position 22 (firing), margin 40.0 minutes
    …
        margin cooling_shock       -82.3 degrees at position 24 (slow cooling), 661 minutes in

A drill reports at least up to cart 138. It ends at the first cart from that one on that comes out sound
and leaves no cart in the kiln with a limit broken. If that hasn't happened when cart 300 comes out, it
ends there with "the kiln hadn't recovered by cart 300", and still exits with 0.

The kiln, the product and the warning distances are in hosts/c/works.h. They're made up, so put
your own figures there.

## Call it from C

This program is hosts/c/example.c. It takes its zones and its basins from works.h.

```c
// Pushes a cart into the sample kiln every 20 minutes, and shows each tenth one that comes out.
#include "works.h"

#include <stdio.h>

int main(void) {
  tunnel_KilnOrRefusal made =
      tunnel_Kiln_new((tunnel_ZoneSlice){zones, ZONE_COUNT}, HALL_CELSIUS, AIR_KG_PER_SECOND);
  if (made.kind != tunnel_KilnOrRefusal_ok) return 1;
  tunnel_Kiln *kiln = &made.ok;

  for (int id = 1; id <= 100; id++) {
    tunnel_Load load = basins(id);
    tunnel_ReportOrNoneOrRefusal out = tunnel_Kiln_push(kiln, &load);
    if (out.kind != tunnel_ReportOrNoneOrRefusal_ok) return 1;

    const tunnel_Report *report = &out.ok.value;
    if (out.ok.is_some && report->history.load.id % 10 == 0) {
      tunnel_Str verdict = tunnel_Verdict_label(report->verdict);
      printf("cart %d: %.*s\n", (int)report->history.load.id, (int)verdict.size, verdict.data);
    }
    tunnel_drop_ReportOrNone(&out.ok);

    if (tunnel_Kiln_run(kiln, PUSH_SECONDS).kind != tunnel_NothingOrRefusal_ok) return 1;
  }
  tunnel_drop_Kiln(kiln);
}
```

These commands build and run it, from the project's folder:

```sh
stet release tunnel.stet --lib c -o dist/c
cc -O2 -iquote dist/c hosts/c/example.c dist/c/libtunnel.a -pthread -o dist/example
dist/example
```

It prints these lines:

```text
cart 10: crack_risk
cart 20: crack_risk
cart 30: crack_risk
cart 40: sound
cart 50: sound
```

The first carts come out spoiled, since nothing ahead of them has warmed the cooling air.

The build writes dist/c/tunnel.h, which documents every call and field. These are the calls on a kiln.

| `tunnel_Kiln_…` | What it does |
|-|-|
| `new` | Makes a cold, empty kiln. Position 0 is the entrance |
| `push`, `push_gap` | Moves every cart along, and returns the report of one that leaves |
| `push_again` | Pushes in the load of a report, with the firing and water that it left with |
| `run` | Lets seconds pass. A stoppage is a long run between pushes |
| `watch` | Lets seconds pass until an alarm is due, and gives the alarms |
| `set_alarm`, `clear_alarm` | Turns a limit's alarm on with a warning distance, changes it, or turns it off |
| `set_burner`, `set_airflow` | Changes a zone's burners, or the fan |
| `reading_at`, `cart_at`, `length`, `now` | Reads the kiln, for the control screens |

Free each kiln, report, history, watch and message with its `tunnel_drop_…`, and use a kiln from one
thread at a time. A number that's out of range is refused, and `tunnel_Refusal_message` gives its
range. All the ranges are in the `Setting` table of inputs.stet.

## How a load is judged

Each product has its own figures for eight limits. Temperatures are in degrees Celsius, and a *spread* is
the difference between a load's surface and its core. *Firing* is counted in minutes at the product's
maturing temperature, so a hotter minute counts for more than one.

| Limit | Broken when | Verdict |
|-|-|-|
| `steam` | Surface or core is above `dry_by_celsius`, with more water than `dry_percent` | `crack_risk` |
| `heating_shock` | The surface is more than `heating_spread` above the core | `crack_risk` |
| `cooling_shock` | The surface is more than `cooling_spread` below the core | `crack_risk` |
| `quartz_shock` | They differ by more than `quartz_spread`, with any of the wall from 553 to 593 C | `crack_risk` |
| `too_hot` | Surface or core is above `peak_celsius` | `overfired` |
| `too_much_firing` | Firing is above `max_firing_minutes` | `overfired` |
| `hot_exit` | It leaves with surface or core above `exit_celsius` | `crack_risk` |
| `too_little_firing` | It leaves with firing below `min_firing_minutes` | `underfired` |

A second is judged on the worst of its two ends. So a load breaks `steam` if it begins a second wet and
ends it hot. It breaks `quartz_shock` if it's in the band or crosses it during a second, and its spread
is too wide at either end. A breach shows the load at the end of that second.

`crack_risk` outranks `overfired`, which outranks `underfired`. A load that broke nothing is `sound`.

## Margins

A cart's margin for a limit is the least room that it has had under its own product's figure, in
minutes for the two firing limits and degrees for the rest. It's negative once the limit is broken, and
keeps falling after that. Like a breach, it has a second, a position and the load at that second's end.
Of equal margins, the earliest stands. Read it from `cart_at` or a report, as in
`history.margins.data[tunnel_Limit_steam]`, whose `is_some` is false until the limit has applied.
A small margin on a spread is within the model's error, which "Limits of the model" gives.

Margins go by the rules above: as the load enters, and on the worst of each second's two ends.

- `steam` has the room under `dry_by_celsius`, in seconds when the load is too wet at either end.
- `quartz_shock` has the room under `quartz_spread`, in seconds when the wall is in the band or crosses
  it.
- `hot_exit` and `too_little_firing` get their margins as the cart leaves.

## Alarms

Each of the six limits that are judged inside the kiln has an alarm, which covers every cart and starts
off. Its warning distance is from 0 to 1,000,000,000, in the margin's units. While it's on, a cart is due
a `warning` if its margin is below the distance but not negative, and a `broken` alarm if it's negative.
Each cart gives each of those once at most for each limit, however the setting changes, and even if it
shares its id. A margin that goes straight to negative gives no warning, as when a load reaches the
quartz band with its spread too wide already.

`watch` lets up to the given seconds pass, and stops at the end of the first second in which an alarm is
due. If one is due already it stops at once, even when asked for 0 seconds. It returns the seconds that
passed and every alarm that's due, from the entrance, and for one cart in the order of the table of
limits. An alarm has the load's id, its present position, the limit, its kind and the margin. `watch` in
hosts/c/trainer.c shows how to see a whole stoppage out.

`run` and the pushes never stop for alarms or use them up. A cart that leaves takes its ungiven alarms
with it.

## Sending a load through again

`tunnel_Kiln_push_again(kiln, &report)` takes a report, from any time or any kiln, in place of a new
load. It moves the carts and returns the one that leaves, just as `push` does. It only reads the report,
which is still yours to keep and to free.

The load has the same id, product, dry mass and area, and the water and firing that it left with. Its
surface and core start at this kiln's hall temperature. It's a new cart, so its entry time, firing curve,
breaches, margins and alarms start afresh. Both firing limits go by its total firing. So an underfired
load can come out sound, and one that has had too much firing breaks that limit again as it enters. Its
new report's `history.load` has the temperature and water that it went in with this time.

| A report is refused if | Refusal |
|-|-|
| Its load has a figure that `push` would refuse | The same as `push` gives |
| The water that it left with is outside 0 to 100 | `out_of_range`, for `moisture_percent` |
| Its firing is negative, or isn't a finite number | `impossible_firing` |
| Any second or position in it is negative. None is too large | `negative_second_or_position` |
| It has a crack risk, which no later firing may erase | `crack_risk_on_record` |
| It lists `too_hot` as broken, since slumped ware doesn't recover | `too_hot_on_record` |

The first row that applies is the reason that's given. The kiln goes only by the report that it's handed,
so your program has to know which one is a load's latest.

## Limits of the model

- It's a model for training, and hasn't been checked against a real kiln. Its water takes heat only to
  evaporate, and none to warm.
- A gap has no deck, so it takes up no heat. Four gaps spoil 13 of the sample carts, where four decks of
  200 kg would spoil 7. To have a deck, push it in as a dry load.
- A `dry_percent` of 0 means no water at all, and drying only approaches that. So with 0, the sample
  basins break `steam` with 0.00000001% of water left.
- Limits are compared exactly, with no allowance for rounding. A load that's exactly at a limit keeps
  it, but one that stays for just its least firing may fall short by 1e-12 minutes. In the same way,
  rounding can tip exactly the most firing over, by 1e-11 minutes, and the load is then overfired.
- A quartz warning may come just seconds ahead of the breach. In `alarms 180`, 17 carts break
  `quartz_shock`. Nine of them give no warning, and the other eight give 3 to 6 seconds.
- A run has no limit on its length, and can't be interrupted. A day of the sample kiln takes about half
  a second.
- **Spreads can read low, so a load with a small margin may truly be over its limit.** There are two
  errors. The walls below all have the sample basin's density.
  - A wall is only two halves, the surface and the core. Put from 20 C into air that's held at 1,200 C,
    the dry sample basin reads 650, where a wall solved in 40 layers gives 755. That's 14% low.
  - The step is one second. A 4 mm wall at 1,200 C, put into a cold position with a lining of 3 and a loss
    of 8, reads 47, where steps of 0.2 ms give 57. That's 18% low, and with a cooling spread of 50 it's
    passed as sound though it's a crack risk. A 1 mm wall reads 33% low there. In the 1,200 C air above,
    the step alone costs under 1% for a 20 mm wall, 5% for 4 mm and 15% for 1 mm.
- A wet load whose drying time is under a minute changes too fast for the step. Its spread has read from
  a tenth of what shorter steps give, to 8% above it.
- Where loads heat, cool or dry within seconds, the step can give the air a brief wobble that
  shorter steps don't. In about 2 of a million generated kilns, it turned four times running.

## What's proved

`stet prove` proves each of these for every input.

### Order and judging

- A push moves every cart along by one position and reports the one that was last, and no other call
  moves a cart. So carts leave in the order they entered.
- A load is judged against its own product's limits as it enters and through every second, including
  stoppages, and for `hot_exit` and `too_little_firing` as it leaves. Each limit is broken exactly when
  the table of limits and the rule below it say.
- A load can't step over a limit between one second and the next, as by jumping the quartz band with
  its spread too wide.
- A report lists each limit that was broken, once, with the second and the position at which it was
  first broken, earliest first. It lists no others, and its verdict is the worst of them.
- A cart's firing curve has its load as it left each position.
- No breach or point of a cart's curve is ever erased or changed, and a recorded crack risk is always the
  verdict.

### Loads going in

- A new load starts unfired, at the temperature and moisture that it was given.
- A load that's handed back is the same load at the hall's temperature, with exactly the firing and the
  water that it left with. It moves the other carts as a push does, and is judged as any other is. If it
  has had too much firing already, that's on its record as it enters.
- A report that has a crack risk, or lists `too_hot` as broken, can't be handed back. One that's taken
  lists no broken limit but the two on firing.

### Margins and alarms

- A margin is the least room that the cart has had, and shows the first second in which it was that low.
  There's none until the limit applies. It's negative exactly when its limit is on record as broken, and
  never gets better. So a report is sound exactly when none of its margins is negative.
- A watched run never runs past an alarm that's due, and only stops early for one. It gives all that are
  due and no others, in order, and never one that the cart has given before. No other call uses one up.
- A watched run leaves the kiln just as `run` would have after the same seconds, apart from the record
  of which alarms have been given.

### Settings and refusals

- A call is refused exactly when a number is outside its range, the least firing is above the most, the
  zone, position or alarm doesn't exist, the time is negative, or a report has a negative second or
  position, has a crack risk or was too hot. A refused call changes nothing.
- A new kiln has the zones, hall and airflow that it was given, and its alarms are off.
- `set_burner` changes only that zone's burners, `set_airflow` only the fan, `set_alarm` and
  `clear_alarm` only that alarm, and a push only the carts. `run` changes no setting, and moves the clock
  on by just the seconds that it's given.

What's proved of breaches, verdicts, margins and alarms holds for one pass through the kiln. A load
that's handed back is a new cart, and the kiln knows only the report that it's given. So a load that has
slumped or cracked can come out sound, if you hand back a report from before it did.

The proofs stop at the physics. They show that a load is judged rightly on the temperatures, water
and firing that the model gives it. They don't show that those are right, or that they follow the burners
and the fan, and they say nothing of a peak that comes and goes within one second. They take the ranges
from the `Setting` table in inputs.stet. They're about the Stet source, and hold while the C caller keeps
to the duties at the top of tunnel.h.

The header from `stet release` lists the claims on each call as proved. `stet build` skips the proofs,
so its header calls them all unproved.

## What's only tested

`stet test --scripts` checks these on examples and generated inputs, and none of them is proved.

- The temperatures, drying and firing follow the model's equations, and go by each load's own product.
  Tests compare them with textbook answers for two products, with the steam tables, and with a finer
  solution for generated kilns and loads, thin and wet ones among them. They also try the ends of every
  range.
- A later pass adds to the firing that a load went in with, and goes on drying it.
- Energy balances, burners stay within their power, and the air carries heat only toward the entrance.
- The air doesn't swing. The test draws kilns and loads of every scale, and fails if the air turns in
  four seconds running.
- The search for each second's heat and drying ends.
- It makes no difference how time is split between calls to `run`.
- How the alarms are set, and which have been given, has no effect on later temperatures, histories or
  verdicts. Generated shifts compare a watched kiln with a twin that has no alarms.
- Limits that are broken in the same second are listed in the order of the table of limits.
- The ranges are sensible, a refusal gives the right reason, and the messages and labels are right.
- The trainer and the example work as this page says.

## What's checked at run time

The C program is aborted in these cases, unless it makes the call inside `tunnel_TRY`:
- A clock overflows, which takes two billion years, or a cart's position does.
- Memory runs out.
- A limit, verdict, kind of alarm or refusal from C is none of its cases.

`tunnel_TRY` saves the program, but **the kiln is lost**, and its shift with it. So is every report or
other value that was made with the same heap, and later calls with that heap give `tunnel_HEAP_LOST`.
Don't use or free any of them, and make a new kiln to carry on.
