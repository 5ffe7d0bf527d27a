expect digits_of(Nat.zero(), 10).is_empty()
expect digits_of(Nat.from_u64(1203), 10) == [3, 0, 2, 1]
expect number_of([3, 0, 2, 1, 0, 0], 10) == Nat.from_u64(1203)

test "a number is made again from its digits" (limbs: List<u64>, radix: Radix) {
  number = Nat.from_limbs(limbs)
  digits = digits_of(number, radix)
  expect digits.all(digit => Int(digit) < radix) and digits.last() != some(0)
  expect number_of(digits, radix) == number
}

test "long numbers have the digits that they print with" {
  radix = each(2, 7, 10, 36)
  power = Nat.from_u64(u64(radix)).pow(each(19, 64, 65, 300))
  one = Nat.from_u64(1)
  number = each(power, power.add(one), power.checked_sub(one) else one, Nat.from_u64(11).pow(400))
  printed = number.to_radix(radix).bytes.reversed().filter_map(byte => byte.to_digit(radix))
  expect digits_of(number, radix).map(digit => Int(digit)) == printed.map(digit => Int(digit))
}
