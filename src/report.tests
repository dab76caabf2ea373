import ./results { Guesses }
import ./parser

fn with_rounds(rounds: Int) -> List<Results> {
  [Results { sheets: [], spun: [], stalled: 0, charged: 0, rounds, guesses: Guesses {} }]
}

test "a comparison shows a loss as well as a gain" {
  workload = parser.parse("cores 1\nduration 1s\nguest a")
  (rounds, change) = each((300, "+50.0%"), (200, "0.0%"), (199, "-0.5%"))
  expect comparison(workload, with_rounds(200), with_rounds(rounds)).ends_with(" {change}\n")
}
