// Returns what a search finds, which has to be within so many guesses.
fn found(most_guesses: Int, first_guess: F64, answer_to: fn(F64) -> F64) -> F64 {
  var guesses = 0
  solve(first_guess, 0.0, 2000.0, guess => {
    guesses += 1
    expect guesses <= most_guesses
    (answer_to(guess), guess.round_to(6))
  })
}

test "it's found from either side, whether the answers overshoot it or fall short" {
  slope = each(-3.0, -1.0, 0.0, 0.99)
  expect found(5, each(1.0, 2000.0), guess => 800.0 + slope * (guess - 800.0)) == 800.0
}

test "it's found when the answers level off, as they do at a burner's setpoint" {
  start = each(1.0, 2000.0)
  expect found(20, start, guess => (800.0 - 10.0 * (guess - 800.0)).clamp(20.0, 1200.0)) == 800.0
}

test "a search ends even if the answers jump past every guess" {
  (start, jump) = (each(1.0, 2000.0), each(1e-7, 1.0, 700.0))
  expect found(100, start, guess => if guess < 800.0 { 800.0 + jump } else { 800.0 - jump })
    == 800.0
}
