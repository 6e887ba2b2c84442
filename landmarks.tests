test "a row takes the fewest bytes that hold the last one, and comes back" {
  (haplotypes, size) = each(
    (256, 1),
    (257, 2),
    (65_536, 2),
    (65_537, 3),
    (1 << 24, 3),
    ((1 << 24) + 1, 4),
    (0xffff_ffff, 4),
  )
  rows: List<u32> = [u32(haplotypes - 1), 0, u32(haplotypes / 3)]
  bytes = row_bytes(rows, haplotypes)
  expect bytes.size == 3 * size and rows_in(bytes, haplotypes) == rows
}
