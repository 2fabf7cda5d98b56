// Plays every twentieth puzzle. slow/every_puzzle.stet plays them all.
import /site/src/rules/puzzle { Number }
import /slow/survey

fn main() -> u8 {
  numbers = List.filled_by(500, i => Number(20 * i + 1))
  survey.run(numbers, [
    "098f2c941a2734bb", "16675207666cec85", "1c0cd5b3a6a74736", "78341f68a5b7ee9a",
  ])
}
