fn check_draws(take rng: random.Rng, choices: Span) {
  var plain = copy rng
  for _ in 0..20 { expect draw(edit rng, choices) == plain.below(choices) }
}

test "draws are the library's" (seed: u64, choices: Span) { check_draws(random.new(seed), choices) }

// This state's first word is 0, which is biased unless the choices are a power of two.
test "so are the rare ones that may need a second try" {
  rng = random.Rng.from_stand_in((1, 0, 2, 3)) else panic("the state is valid")
  check_draws(rng, each(2, 3, 201, 1 << 39, 1_000_000_000_000))
}
