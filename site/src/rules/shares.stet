// Divides a whole amount in proportion to some weights, and loses none of it to rounding.
pub fn split(amount: Size, weights: [Size]) -> List<Size> {
  require weights.sum() > 0
  claim result.size == weights.size and result.sum() == amount

  // Each share is within one of its exact proportion.
  claim every at, share in result {
    (share * weights.sum() - amount * weights[at]).abs() < weights.sum()
  }

  claim every at, share in result { weights[at] > 0 or share == 0 }

  whole = weights.sum()
  var shares = List<Size>(), carry = 0
  for at, weight in weights {
    invariant 0 <= carry < whole and shares.sum() * whole + carry == amount * weights[..at].sum()

    due = amount * weight + carry
    shares.push(due / whole)
    carry = due % whole
  }

  shares
}

expect split(10, [1, 0, 1, 1]) == [3, 0, 3, 4]

test "each share is within one of its exact proportion" (amount: u16, small: List<u8>) {
  var weights: List<Size> = [1]
  for weight in small { weights.push(weight) }
  for at, share in split(amount, weights) {
    expect (share * weights.sum() - Int(amount) * weights[at]).abs() < weights.sum()
  }
}
