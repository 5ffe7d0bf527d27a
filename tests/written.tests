// Returns a number's digits as a person would write them, with the highest first.
pub fn written(number: Int, radix: Int) -> List<Int> {
  if number < radix { return [number] }
  written(number / radix, radix) + [number % radix]
}

pub fn has_repeated_neighbors(digits: [Int]) -> Bool {
  any at in 1..digits.size { digits[at - 1] == digits[at] }
}
