# Notes

## Rules that must always hold
1. Carts leave in exactly the order they entered. A push moves each one along by one position, whether it
   brings a new load, a gap or a load that's handed back. Nothing else moves them.
2. Each load is judged against its own product's limits for every second that it's in the kiln,
   including stoppages.
3. A crack risk once recorded is never erased by later good firing, in this pass or another. A report
   that shows a crack risk, or that its load was too hot, is never taken back.
4. A report gives the place where each limit was first broken, and blames no cart for a limit that
   it kept. Where the two ends of a second leave that in doubt, the limit counts as broken.
5. Heat comes only from the burners, the hall and what enters the kiln, and the air carries it only
   toward the entrance.
6. A number that's out of its range is refused, and leaves the kiln as it was. No second or position
   in a report can end the program.
7. A margin is negative exactly when its limit is on record as broken, and never gets better.
8. A watched run never runs past an alarm that's due, and never gives one twice.
9. Watching changes no temperature, history or verdict. They're what ordinary runs of the same
   seconds give.
10. A load that's handed back starts with exactly the firing and the water that it left with.
11. With steady settings and no push, the air never keeps swinging up and down from second to second.
    A brief wobble that dies out isn't a swing.

## Other rules
- Time passes in whole seconds, and a push takes none. Two pushes in the same second are allowed.
- A kiln has 1 to 1,000 positions, since the firing curves take memory as the square of that.
- All the air enters at the exit, at the hall's temperature, and leaves at the entrance. None is
  added or drawn off on the way. With the fan stopped, no heat passes between positions.
- The walls pass heat either way, so the hall warms air that a cold load has chilled below it.
- Burners only heat, and need no air to do so. A zone cools by its walls and by the air.
- The airflow doesn't change how readily a surface takes up heat, which is by convection of
  20 W/m2 for each degree, and radiation with an emissivity of 0.5.
- A loaded cart's deck and furniture take up no heat.
- Drying and firing go by the core's temperature. Ware doesn't dry at or below 30 C, and never takes
  up water.
- Drying speeds up as water's vapor pressure does. Against its speed at 100 C, it's 0.207 times as
  fast at 60 C, and 4.72 times at 150 C.
- The two exit limits have no alarm, so turning one off is refused, just as turning it on is.
- A load's id is only a label. So a report may be handed back any number of times, even while its load
  is in a kiln, and each time makes a new cart.
- A report has a crack risk if its verdict or any of its breaches says so, and was too hot if one of its
  breaches says so. Its margins and its firing curve aren't judged again.
- A report is refused for a bad temperature or water in its load, even though both are replaced.
