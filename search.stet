// Finds a positive figure that has to be guessed before it can be worked out: the one that comes
// out just as it was guessed.

pub type Search {
  pub readonly guess: F64,
  // It's known to be between these.
  low: F64,
  high: F64,
  // The guess before this one, and how far above it the answer came out.
  earlier: (F64, F64)? = none,
}

pub fn Search.new(guess: F64, low: F64, high: F64) -> Search { Search { guess, low, high } }

// Whether the guess is right to twelve digits, given the answer that it led to. Rounding can keep
// the two further apart than that, so it's enough that the bounds have met. That way every search
// ends.
pub fn Search.is_done(self, answer: F64) -> Bool {
  min((answer - @guess).abs(), @high - @low) <= 1e-12 * @guess
}

// Makes a better guess, given the answer that this one led to. It's the secant method, which is
// quick but can go astray, so a guess that's known to be too high or too low is passed over.
pub fn Search.improve(edit self, answer: F64) {
  miss = answer - @guess
  if miss > 0.0 { @low = @guess } else { @high = @guess }

  secant = match @earlier {
    some((guess, missed)) => @guess - miss * (@guess - guess) / (miss - missed)
    none => answer
  }

  @earlier = (@guess, miss)
  @guess = [secant, answer].first_where(next => @low < next < @high) else ((@low + @high) / 2.0)
}
