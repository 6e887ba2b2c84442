// A *label* is a byte that each row holds, at its original position, to say which part of the order
// it's in. There are so few labels that a vector instruction can look up 64 rows in a table.

pub const max_labels = 64

pub type Label = u8 where it < max_labels

// An allele, 0 or 1, for each label. A table of Bools wouldn't be read by vector instructions.
pub type Alleles = [u8; max_labels]

pub inline fn set_labels(edit labels: [Label], rows: [u32], label: Label) {
  proved require every row in rows { row < labels.size }
  claim every row in rows { labels[row] == label }
  claim every row in 0..labels.size { labels[row] == (old labels)[row] or rows.has(u32.wrap(row)) }

  for row in rows { labels[row] = label }
}
