import ./helpers { boundary }
import ./units { max_liters }

test "water is shared in proportion to the overlap" {
  shares = apportion([1000, 60], boundary([0, 100, 200]), boundary([0, 25, 150, 200]))
  expect shares == Shares { received: [250, 780, 30], stranded: 0, rounding: 0 }
}

test "fractions of a liter are held until they're whole" {
  source = boundary([0, 30])
  targets = boundary([0, 10, 20, 30])
  expect apportion([2], source, targets) == Shares { received: [0, 0, 0], stranded: 0, rounding: 2 }
  expect apportion([3], source, targets) == Shares { received: [1, 1, 1], stranded: 0, rounding: 0 }
}

test "a partly covered cell passes on all its water, and one that only touches passes none" {
  shares = apportion([5, 70, 9], boundary([0, 10, 100, 110]), boundary([10, 11]))
  expect shares == Shares { received: [70], stranded: 14, rounding: 0 }
}

test "the largest volume over the longest dike is shared exactly" {
  end = 1_000_000_000_000
  shares = apportion([max_liters], boundary([0, end]), boundary([0, 1, end]))
  expect shares.received == [1_000_000, max_liters - 1_000_000]
}
