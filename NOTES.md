# Notes

## Open questions
- SPEC.md gives no physical model and no figures. The model here is a plain one for training, and
  hasn't been checked against a real kiln. Its water takes heat only to evaporate, and none to warm.
- SPEC.md doesn't say what a gap is. Here it's a push with no load, and it takes up no heat. A real
  empty cart has a deck that takes up some, and that decides the gap drill. Four gaps spoil 13 carts,
  four decks of 200 kg and 4 m2 spoil 7, and at 400 kg they spoil none. Should a gap have a deck? For
  now, a trainer can push one in as a dry load.
- Should a `dry_percent` of 0 mean "as good as dry"? Here it means no water at all, and drying only
  approaches that. So with 0, the sample basins break `steam` with 0.00000001% of water left.
- Should a limit allow for rounding? Here it's compared with the computed figure exactly. A load that
  enters at its maturing temperature and stays for just its least firing may fall short by 1e-12
  minutes, and ware as light as foil may end 1e-13 degrees above a setpoint that's also its peak.
- Should a run have a limit? Here a mistyped time isn't refused, and the call can't be interrupted. A
  day of the sample kiln takes about half a second.
- Is a step of one second fine enough? In a sudden blast of 1,200 C, the widest spread reads under 1%
  low for a 20 mm wall, 6% low for 4 mm and 20% low for 1 mm. For a hot, wet load whose drying time is
  only seconds, it can read 30% high. Finer steps would take longer in proportion.

## Rules that must always hold
1. Carts leave in exactly the order they entered. A push moves each one along by one position, and
   nothing else moves them.
2. Each load is judged against its own product's limits for every second that it's in the kiln,
   including stoppages.
3. A crack risk once recorded is never erased by later good firing.
4. A report gives the place where each limit was first broken, and blames no cart for a limit that
   it kept. Where the two ends of a second leave that in doubt, the limit counts as broken.
5. Heat comes only from the burners, the hall and what enters the kiln, and the air carries it only
   toward the entrance.
6. A number that's out of its range is refused, and leaves the kiln as it was.

## Other rules
- Time passes in whole seconds, and a push takes none. Two pushes in the same second are allowed.
- A kiln has 1 to 1,000 positions, since the firing curves take memory as the square of that. Every
  other setting has a wide range too, in the `Setting` table of inputs.stet. A run has no limit.
- A product whose least firing is above its most is refused.
- A load's id is only a label, and two loads may share one.
- A load whose computed figure is exactly at a limit keeps it.
- All the air enters at the exit, at the hall's temperature, and leaves at the entrance. None is
  added or drawn off on the way. With the fan stopped, no heat passes between positions.
- The walls pass heat either way, so the hall warms air that a cold load has chilled below it.
- Burners only heat, and need no air to do so. A zone cools by its walls and by the air.
- The airflow doesn't change how readily a surface takes up heat, which is by convection of
  20 W/m2 for each degree, and radiation with an emissivity of 0.5.
- A cart's deck and furniture take up no heat.
- Drying and firing go by the core's temperature. Ware doesn't dry at or below 30 C, and never takes
  up water.
- Drying speeds up as water's vapor pressure does. Against its speed at 100 C, it's 0.207 times as
  fast at 60 C, and 4.72 times at 150 C.
