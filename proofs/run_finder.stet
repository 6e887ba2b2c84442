// What the run finder's groups have to agree with, and lemmas about changing a few of them.

part of run_finder

// The part of a RunFinder that says which rows are in which family.
spec data Seating {
  labels: List<Label>,
  seats: List<Seat>,
  rosters: List<Roster>,
  unused: u64,
  max: Int,
}

spec fn RunFinder.seating(self) -> Seating {
  Seating {
    labels: @labels,
    seats: @seats,
    rosters: @rosters,
    unused: @unused_labels,
    max: @sizes.max,
  }
}

spec fn Seating.fits(self, rows: [u32]) -> Bool {
  @labels.size == rows.size < 1 << 32
    and @seats.size == rows.size
    and @rosters.size == max_labels
    and not has_bit(@unused, loose)
    and @max <= roster.max_rows
}

spec fn members(groups: [Group]) -> [u32] { groups.flat_map(group => group.rows) }

spec fn holders(groups: [Group], label: Int) -> Int { groups.count(group => group.label == label) }

// Whether the groups cover the order, and each label that's in use belongs to just one of them.
spec fn cover(groups: [Group], rows: [u32], seating: Seating) -> Bool {
  seating.fits(rows) and members(groups) == rows and every label in 1..max_labels {
    holders(groups, label) == Int(not has_bit(seating.unused, label))
  }
}

spec fn are_groups_of(groups: [Group], rows: [u32], seating: Seating) -> Bool {
  cover(groups, rows, seating) and every group in groups { group.is_seated(seating) }
}

// Whether its rows hold its label, and if it's a family, are the ones on its roster.
spec fn Group.is_seated(self, seating: Seating) -> Bool {
  opaque
  @size == @rows.size
    and (every row in @rows { row < seating.labels.size and seating.labels[row] == @label })
    and (@label == loose
      or (0 < @size <= seating.max
        and @label < seating.rosters.size
        and seating.rosters[@label].holds(@rows, seating.seats)))
}

// The same, except that these rows have been made loose, and marked as leaving their roster.
spec fn Group.is_marked(self, seating: Seating, marked: [u32]) -> Bool {
  opaque
  @size == @rows.size
    and (every row in @rows {
      row < seating.labels.size
        and seating.labels[row] == if marked.has(row) { loose } else { @label }
    })
    and (@label == loose
      or (0 < @size <= seating.max
        and @label < seating.rosters.size
        and seating.rosters[@label].filled_seats() == roster.seats_of(@rows, seating.seats)
        and every row in @rows {
          seating.rosters[@label].is_leaving(roster.seat_of(seating.seats, row)) == marked.has(row)
        }))
}

// Whether a family has an unusual allele, and a row that doesn't have it.
spec fn Group.has_guess(self, site: [Bool], unusual: Alleles) -> Bool {
  @label == loose
    or (unusual[@label] <= 1 and any row in @rows { is_true(site, row) == (unusual[@label] == 0) })
}

// Whether just a family's strays are marked, and they aren't all of it.
spec fn Group.is_ready(
  self,
  seating: Seating,
  marked: [u32],
  site: [Bool],
  unusual: Alleles,
) -> Bool {
  @is_marked(seating, marked)
    and @has_guess(site, unusual)
    and (@label == loose or every row in @rows {
      marked.has(row) == (is_true(site, row) != (unusual[@label] == 0))
    })
}

// The rows of a group that have one allele. They keep its label if that's its usual allele.
spec fn Group.is_part_seated(
  self,
  allele: Bool,
  usual: Bool,
  site: [Bool],
  seating: Seating,
) -> Bool {
  rows = rows_with(allele, @rows, site)
  rows.size <= @size
    and (rows.is_empty()
      or Group {
        history: 0,
        size: u32(rows.size),
        label: if allele == usual { @label } else { loose },
        rows: proof_only(rows),
      }.is_seated(seating))
}

// Whether the only rows and rosters that have changed are those of some neighboring groups, which
// were `window` and are now `rewritten`.
spec fn is_rewrite(window: [Group], was: Seating, rewritten: [Group], now: Seating) -> Bool {
  members(rewritten) == members(window)
    and now.labels.size == was.labels.size
    and now.rosters.size == was.rosters.size == max_labels
    and now.max == was.max
    and not has_bit(now.unused, loose)
    and roster.changes_only(members(window), was.seats, now.seats)
    and (every row in 0..was.labels.size {
      now.labels[row] == was.labels[row] or members(window).has(u32.wrap(row))
    })
    and every label in 1..max_labels {
      holders(rewritten, label) + Int(has_bit(now.unused, label))
          == holders(window, label) + Int(has_bit(was.unused, label))
        and (holders(window, label) + holders(rewritten, label) > 0
          or identical(now.rosters[label], was.rosters[label]))
    }
}

proof fn groups_split(groups: [Group], i: Int) {
  require 0 <= i < groups.size
  claim groups == groups[..i] + [groups[i]] + groups[i + 1..]
  claim members(groups[..i + 1]) == members(groups[..i]) + groups[i].rows
  claim members(groups) == members(groups[..i]) + groups[i].rows + members(groups[i + 1..])
  claim every label in 0..max_labels {
    holders(groups, label)
      == holders(groups[..i], label)
        + Int(groups[i].label == label)
        + holders(groups[i + 1..], label)
  }
}

proof fn groups_join(a: [Group], b: [Group]) {
  claim members(a + b) == members(a) + members(b)
  claim every label in 0..max_labels {
    holders(a + b, label) == holders(a, label) + holders(b, label)
  }
}

proof fn holders_are_found(groups: [Group]) {
  claim every group in groups { holders(groups, group.label) > 0 }
}

// Where some neighboring groups are in the order.
proof fn window_is_slice(
  front: [Group],
  window: [Group],
  back: [Group],
  rows: [u32],
  seating: Seating,
) {
  spec start = members(front).size

  require cover(front + window + back, rows, seating), transform.has_each_row_once(rows)

  claim start + members(window).size <= rows.size
    and rows[start..start + members(window).size] == members(window)
  claim roster.are_rows_of(members(window), seating.seats)
  claim every label in 1..max_labels {
    holders(window, label) + Int(has_bit(seating.unused, label)) <= 1
  }
}

// Rewriting some neighboring groups leaves the others as they were.
proof fn rewrite(
  front: [Group],
  window: [Group],
  back: [Group],
  rewritten: [Group],
  rows: [u32],
  was: Seating,
  now: Seating,
) {
  require transform.has_each_row_once(rows), are_groups_of(front + window + back, rows, was)
  require is_rewrite(window, was, rewritten, now), every group in rewritten { group.is_seated(now) }
  claim are_groups_of(front + rewritten + back, rows, now)

  groups_join(front, window)
  groups_join(front + window, back)
  others_stay_seated(front, window, was, rewritten, now)
  others_stay_seated(back, window, was, rewritten, now)
}

proof fn others_stay_seated(
  others: [Group],
  window: [Group],
  was: Seating,
  rewritten: [Group],
  now: Seating,
) {
  require is_rewrite(window, was, rewritten, now), every group in others { group.is_seated(was) }
  require every row in members(others) { not members(window).has(row) }
  require every label in 1..max_labels {
    holders(others, label) == 0 or holders(window, label) + holders(rewritten, label) == 0
  }

  claim every group in others { group.is_seated(now) }
}

proof fn seated_means(group: Group, seating: Seating) {
  require group.is_seated(seating)
  claim group.size == group.rows.size, group.label == loose or 0 < group.size <= seating.max
  claim every row in group.rows {
    row < seating.labels.size and seating.labels[row] == group.label
  }

  claim group.is_marked(seating, [])
}

// A row that has a family's label is in that family, and in no other.
proof fn label_finds_family(groups: [Group], rows: [u32], seating: Seating, row: u32) {
  require are_groups_of(groups, rows, seating), transform.has_each_row_once(rows)
  require row < rows.size, seating.labels[row] != loose
  claim any group in groups { group.label == seating.labels[row] }
  claim every group in groups { group.rows.has(row) == (group.label == seating.labels[row]) }

  transform.every_row_is_somewhere(rows)
  prove every group in groups {
    not group.rows.has(row) or group.label == seating.labels[row]
  }

  if groups.find_where(group => group.rows.has(row)) is some(i) {
    groups_split(groups, i)
    holders_are_found(groups[..i])
    holders_are_found(groups[i + 1..])
  }
}

proof fn can_be_marked(group: Group, seating: Seating, marked: [u32], row: u32) {
  require group.is_marked(seating, marked),
    group.label != loose,
    group.rows.has(row),
    not marked.has(row)
  claim row < seating.labels.size and seating.labels[row] == group.label
  claim group.label < seating.rosters.size
    and seating.rosters[group.label].filled_seats().has(roster.seat_of(seating.seats, row))
}

// Marking one more row, on the roster of its label.
proof fn one_more_is_marked(
  group: Group,
  was: Seating,
  now: Seating,
  marked: [u32],
  row: u32,
  label: Label,
) {
  require group.is_marked(was, marked),
    label != loose,
    group.rows.has(row) == (group.label == label)
  require row < was.labels.size, now.labels == was.labels.with_item_at(row, loose)
  require now.seats == was.seats,
    now.max == was.max,
    now.rosters.size == was.rosters.size == max_labels
  require every other in 0..max_labels {
    other == label or identical(now.rosters[other], was.rosters[other])
  }

  require now.rosters[label].filled_seats() == was.rosters[label].filled_seats()
  require every seat in 0..1 << 16 {
    now.rosters[label].is_leaving(seat)
      == (was.rosters[label].is_leaving(seat) or seat == roster.seat_of(was.seats, row))
  }

  claim group.is_marked(now, marked + [row])

  if group.label == label {
    roster.rows_have_own_seats(was.rosters[label], group.rows, was.seats)
  }
}

// Changing one label's roster leaves alone the groups that don't have that label.
proof fn others_keep_rosters(
  seated: [Group],
  unread: [Group],
  label: Label,
  was: Seating,
  now: Seating,
  marked: [u32],
) {
  require now.max == was.max,
    now.labels == was.labels,
    now.seats == was.seats,
    now.rosters.size == was.rosters.size == max_labels
  require every other in 1..max_labels {
    other == label or identical(now.rosters[other], was.rosters[other])
  }

  require label == loose or (holders(seated, label) == 0 and holders(unread, label) == 0)
  require every group in seated { group.is_seated(was) }
  require every group in unread { group.is_marked(was, marked) }
  claim every group in seated { group.is_seated(now) }
  claim every group in unread { group.is_marked(now, marked) }
}

// A loose group's parts are loose.
proof fn loose_parts_are_seated(
  group: Group,
  seating: Seating,
  marked: [u32],
  site: [Bool],
  usual: Bool,
) {
  require group.is_marked(seating, marked), group.label == loose
  claim group.is_part_seated(false, usual, site, seating),
    group.is_part_seated(true, usual, site, seating)
}

// What a roster's answers say about the rows, when its strays are the ones that leave.
proof fn strays_leave(family: Roster, rows: [u32], seats: [Seat], site: [Bool], usual: Bool) {
  spec filled = roster.seats_of(rows, seats)

  require every row in rows {
    family.is_leaving(roster.seat_of(seats, row)) == (is_true(site, row) != usual)
  }

  claim filled.map(seat => family.is_leaving(seat)) == rows.map(row => is_true(site, row) != usual)
  claim filled.filter(seat => not family.is_leaving(seat))
    == roster.seats_of(rows_with(usual, rows, site), seats)
  claim rows.map(row => is_true(site, row) != usual).count(mark => mark)
    == rows_with(not usual, rows, site).size

  decreases rows.size

  if rows.last() is some(last) {
    earlier = rows[..rows.size - 1]
    strays_leave(family, earlier, seats, site, usual)
    prove rows == earlier + [last]
    transform.rows_with_join(earlier, [last], site)
    transform.same_allele([last], site, is_true(site, last))
    prove filled == roster.seats_of(earlier, seats) + [roster.seat_of(seats, last)]
  } else {
    transform.sizes_add_up(rows, site)
  }
}

proof fn family_parts_are_seated(
  group: Group,
  was: Seating,
  now: Seating,
  marked: [u32],
  site: [Bool],
  unusual: Alleles,
) {
  spec usual = unusual[group.label] == 0

  require group.is_ready(was, marked, site, unusual), group.label != loose
  require now.labels == was.labels,
    now.seats == was.seats,
    now.max == was.max,
    now.rosters.size == max_labels
  require now.rosters[group.label].holds(rows_with(usual, group.rows, site), now.seats)

  claim group.is_part_seated(false, usual, site, now), group.is_part_seated(true, usual, site, now)
}
