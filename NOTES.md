# Notes

## Open questions
- SPEC.md gives no physical model and no figures. The model here is a plain one for training, and
  hasn't been checked against a real kiln.
- SPEC.md doesn't say what a gap is. Here it's a push with no load, and it takes up no heat. A real
  empty cart has a deck that takes up some.

## Rules that must always hold
1. Carts leave in exactly the order they entered. A push moves each one along by one position, and
   nothing else moves them.
2. Each load is judged against its own product's limits for every second that it's in the kiln,
   including stoppages.
3. A crack risk once recorded is never erased by later good firing.
4. A report gives the place where each limit was first broken, and blames no cart for a limit that
   it kept.
5. Heat comes only from the burners and from what enters the kiln, and the air carries it only
   toward the entrance.
6. A mistyped number is refused, and leaves the kiln as it was.
