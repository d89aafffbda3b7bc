// A float can't tell these numbers from their neighbors, so its guess is often off.
test "half a root is exact on either side of a large square" {
  below = each(1, 3, 49, 1_000_003)
  for root in (1 << 40) - 50..(1 << 40) + 50 {
    square = i128(2 * root) * i128(2 * root) * i128(below)
    expect half_root(square - 1, below) == root - 1
    expect half_root(square, below) == root
  }
}
