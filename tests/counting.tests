import digitsets { Base }
import ./numbers { nat }

test "a range has its start and not its end" {
  sevens = Base(10).remainder(7, 0)
  expect sevens.count(7, 21) == nat(2) and sevens.count(7, 22) == nat(3)
  expect sevens.count(8, 22) == nat(2)
}

test "a range may be empty, backward or negative" {
  all = Base(10).everything()
  expect all.count(5, 5).is_zero() and all.count(9, 2).is_zero() and all.count(-9, -2).is_zero()
  expect all.count(-9, 2) == nat(2)
  expect all.count(Int.min_value(), Int.max_value()) == nat(u64(Int.max_value()))
}

test "counts over enormous ranges agree with formulas" {
  // After the first digit, each one has nine choices.
  unrepeated = Base(10).no_repeated_neighbors()
  expect unrepeated.count(nat(10).pow(299), nat(10).pow(300)) == nat(9).pow(300)

  // This is 1000 choose 3.
  expect Base(2).digit_sum(3).count(0, nat(2).pow(1000)) == nat(166_167_000)

  quotient = nat(13).pow(200)
  expect Base(each(2, 10, 1000)).remainder(97, 5).count(0, quotient.mul(nat(97))) == quotient
}

test "a set with a long bound is counted quickly" {
  bound = nat(7).pow(3000)
  expect Base(10).below(bound).count(0, bound.mul(nat(1000))) == bound
}

test "a sum is over the same range as a count" {
  sevens = Base(10).remainder(7, 0)
  expect sevens.sum(7, 21) == nat(21) and sevens.sum(8, 22) == nat(35)
  expect sevens.sum(-20, 8) == nat(7) and sevens.sum(22, 7).is_zero()
}

test "the first n odd numbers add up to n squared" {
  n = nat(13).pow(200)
  expect Base(each(2, 3, 10, 65_536)).remainder(2, 1).sum(0, n.add(n)) == n.mul(n)
}
