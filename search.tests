// Returns what a search finds within twenty guesses.
fn found(first_guess: F64, answer_to: fn(F64) -> F64) -> F64? {
  var search = Search.new(first_guess)
  for _ in 0..20 {
    answer = answer_to(search.guess)
    if answer.is_near(search.guess, 1e-9) { return answer.round_to(6) }
    search.improve(answer)
  }

  none
}

test "it's found from either side, whether the answers overshoot it or fall short" {
  slope = each(-3.0, -1.0, 0.0, 0.99)
  expect found(each(-50.0, 2000.0), guess => 800.0 + slope * (guess - 800.0)) == 800.0
}

test "it's found when the answers level off, as they do at a burner's setpoint" {
  start = each(-50.0, 2000.0)
  expect found(start, guess => (800.0 - 10.0 * (guess - 800.0)).clamp(20.0, 1200.0)) == 800.0
}
