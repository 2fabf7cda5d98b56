// Plays all 39,996 puzzles. Run it after any change to site/src/rules:
//
//     stet build slow/every_puzzle.stet && tmp/every_puzzle
import /site/src/rules/puzzle { Number, last_number }
import ./survey

fn main() -> u8 {
  numbers = List.filled_by(last_number, i => Number(i + 1))
  survey.run(numbers, [
    "ef39a90fd02c5543", "5b71ba57fbb1a96b", "c8f797542afd1f23", "f2fb8a6662216a79",
  ])
}
