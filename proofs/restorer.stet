// Lemmas about the restorer's groups.

part of restorer

proof fn members_split(groups: [Group], i: Int) {
  require 0 <= i < groups.size
  claim members(groups[..i + 1]) == members(groups[..i]) + groups[i].rows
  claim members(groups[i..]) == groups[i].rows + members(groups[i + 1..])
  claim members(groups) == members(groups[..i]) + groups[i].rows + members(groups[i + 1..])
}

proof fn holders_split(groups: [Group], i: Int) {
  require 0 <= i < groups.size
  claim every label in 0..max_labels {
    holders(groups, label)
      == holders(groups[..i], label)
        + Int(groups[i].label is some(held) and held == label)
        + holders(groups[i + 1..], label)
  }
}

proof fn members_join(a: [Group], b: [Group]) { claim members(a + b) == members(a) + members(b) }

proof fn members_are_in_groups(groups: [Group]) {
  claim every row in members(groups) {
    any group in groups { group.rows.has(row) }
  }
}

// Relabeling some rows leaves alone the groups on either side of them.
proof fn others_stay_labeled(
  front: [Group],
  changed: [u32],
  back: [Group],
  was: [Label],
  now: [Label],
) {
  require (members(front) + changed + members(back)).all_distinct(row => row)
  require now.size == was.size,
    every row in 0..was.size { now[row] == was[row] or changed.has(u32.wrap(row)) }
  require was.size < 1 << 32
  require every group in front { group.is_labeled(was) }
  require every group in back { group.is_labeled(was) }
  claim every group in front { group.is_labeled(now) }
  claim every group in back { group.is_labeled(now) }
}

proof fn ranks_follow(history: u8) {
  spec next = (history <<% 1) % histories

  require history < histories

  claim next % 2 == 0, (next | 1) % 2 == 1, (next | 1) < histories
  claim rank(next) == rank(history) / 2

  claim rank(next | 1) == 16 + rank(history) / 2
}

proof fn ranks_differ(a: u8, b: u8) {
  require a < histories, b < histories, a != b
  claim rank(a) != rank(b)
}

// While there are fewer groups than labels, some label is unused.
proof fn a_label_is_unused(groups: [Group], unused: u64) {
  require groups.size < max_labels
  require every label in 0..max_labels { has_bit(unused, label) == (holders(groups, label) == 0) }
  claim unused != 0

  if unused == 0 {
    held = groups.map(group => if group.label is some(label) { Int(label) } else { -1 })
    prove every label in 0..max_labels { held.has(label) }
    pigeonhole(range_list(0, max_labels), label => label, held)
  }
}
