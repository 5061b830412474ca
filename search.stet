// Finds a positive figure that has to be guessed before it can be worked out: the one that comes
// out just as it was guessed.

// How near a guess has to be, as a share of its size.
const tolerance = 1e-12

// Searches between `low` and `high`. `work_out` returns the answer that a guess leads to, and an
// outcome of the caller's own. The outcome of the right guess is returned.
pub fn solve<Outcome: Plain>(
  first_guess: F64,
  low: F64,
  high: F64,
  work_out: fn(F64) -> (F64, Outcome),
) -> Outcome {
  var search = Search { guess: first_guess, low, high }
  loop {
    (answer, outcome) = work_out(search.guess)
    if search.is_done(answer) { return outcome }
    search.improve(answer)
  }
}

type Search {
  guess: F64,
  // It's known to be between these.
  low: F64,
  high: F64,
  // The guess before this one, and how far above it the answer came out.
  earlier: (F64, F64)? = none,
}

// Whether the guess is right, given the answer that it led to. Rounding can keep the two further
// apart than the tolerance, so it's enough that the bounds have met. That way every search ends.
fn Search.is_done(self, answer: F64) -> Bool {
  min((answer - @guess).abs(), @high - @low) <= tolerance * @guess
}

// Makes a better guess, given the answer that this one led to. It's the secant method, which is
// quick but can go astray, so a guess that's known to be too high or too low is passed over.
fn Search.improve(edit self, answer: F64) {
  miss = answer - @guess
  if miss > 0.0 { @low = @guess } else { @high = @guess }

  secant = match @earlier {
    some((guess, missed)) => @guess - miss * (@guess - guess) / (miss - missed)
    none => answer
  }

  @earlier = (@guess, miss)
  @guess = [secant, answer].first_where(next => @low < next < @high) else ((@low + @high) / 2.0)
}
