// Returns a number's digits as a person would write them, with the highest first.
pub fn written(number: i128, radix: Int) -> List<Int> {
  if number < radix { return [Int(number)] }
  written(number / radix, radix) + [Int(number % radix)]
}

pub fn has_repeated_neighbors(digits: [Int]) -> Bool {
  any at in 1..digits.size { digits[at - 1] == digits[at] }
}

// The same for a code, which has leading zeros. A number that's too large has too many digits.
pub fn printed(code: Int, radix: Int, width: Int) -> List<Int> {
  digits = written(code, radix)
  List.filled(max(width - digits.size, 0), 0) + digits
}
