test "a counter adds as a Nat does" (left: List<u64>, right: List<u64>, factor: Factor) {
  var counter = Counter { limbs: left }
  counter.add(Counter { limbs: right }, factor)
  product = Nat.from_limbs(right).mul(Nat.from_u64(u64(factor)))
  expect counter.to_nat() == Nat.from_limbs(left).add(product)
}

test "a carry runs through every limb" {
  var counter = Counter { limbs: List.filled(3, u64.max_value()) }
  counter.add(Counter { limbs: [1] })
  expect counter.limbs == [0, 0, 0, 1]

  counter.reset(7)
  expect counter.to_nat() == Nat.from_u64(7)
}
