// Puts a site's alleles back in their original rows, without following the order row by row.
//
// The order is cut into at most 64 *groups*, each of rows that have had the same alleles lately,
// and each row holds its group's *label*. A site is then one vector pass that looks up the allele
// of each label.
//
// Each site splits some groups and lets others join. The larger part keeps its label, so among
// relatives only a few rows need a new one.

import masks
import cpu/simd512
import ./labels { Alleles, Label, max_labels, set_labels }
import ./limits { usual_min_grouped }
import ./transform { Haplotypes, Order, is_true, rows_with }

part proofs/restorer

// Neighbors join if their last five alleles match, unless each has over a 32nd of the rows. So
// there are at most 32 groups that are large, and 32 that are alone with their history.
const histories = 32
const max_large_groups = max_labels - histories

type Group {
  history: u8,  // The last five alleles, with the latest in the lowest bit.
  size: u32,
  label: Label?,  // It's none from when the group splits off until its rows have been labeled.
  rows: ProofOnly<List<u32>>,  // Its stretch of the order.
}

pub type Restorer {
  pub readonly order: Order,
  has_groups: Bool,
  labels: List<Label>,      // There's one for each original row.
  groups: List<Group>,      // They cover the order from start to end.
  parts: List<Group> = [],  // This and the next are scratch space.
  true_parts: List<Group> = [],
} where labels.size == order.rows.size

pub fn Restorer.new(haplotypes: Haplotypes, min_grouped: Size = usual_min_grouped) -> Restorer {
  claim result.is_consistent(), result.order.rows.size == haplotypes, result.order.sites.is_empty()
  claim result.order.start == transform.original_order(haplotypes)

  Restorer.of(Order.new(haplotypes), min_grouped)
}

// Carries on from any order. The rows begin as one group, which the next sites split.
pub fn Restorer.of(take order: Order, min_grouped: Size = usual_min_grouped) -> Restorer {
  claim result.is_consistent(), identical(result.order, old order)

  haplotypes = order.rows.size
  groups: List<Group> = [
    Group { history: 0, size: u32(haplotypes), label: 0, rows: proof_only(order.rows) },
  ]
  Restorer {
    order,
    has_groups: haplotypes >= min_grouped,
    labels: List<Label>.filled(haplotypes, 0),
    groups,
  }
}

// Returns the site that has these run ends, and moves the order on to the next site.
pub fn Restorer.restore(edit self, ends: [u32]) -> List<Bool> {
  spec before = old @order.rows
  spec site = transform.site_from(before, ends)

  proved require @is_consistent(), transform.are_run_ends(ends, @order.rows.size)
  claim never panics
  claim terminates
  claim @is_consistent(), @order.rows.size == before.size, @order.start == old @order.start
  claim result.size == before.size, result == site, @order.sites == old @order.sites + [site]

  @order.advance(ends)
  proof {
    transform.falses_are_counted(before, site, ends, before.size)
    transform.rows_with_are_among(false, before, site)
    transform.every_row_is_somewhere(@order.rows)
  }

  if not @has_groups {
    return scatter(@order.rows, transform.count_false(ends), proof_only(site))
  }

  @split_groups(ends, proof_only(site))
  @join_parts(proof_only(site))
  alleles = @label_new_groups(proof_only(site))
  prove every row in 0..site.size { (alleles[@labels[row]] != 0) == site[row] }
  look_up(@labels, alleles)
}

// Whether the groups cover the order, and each has a label of its own that its rows hold.
pub spec fn Restorer.is_consistent(self) -> Bool {
  not @has_groups
    or (are_groups_of(@groups, @order.rows, @labels)
      and every group in @groups { group.label is not none })
}

// The same, except that a group may be waiting for its label.
spec fn are_groups_of(groups: [Group], rows: [u32], labels: [Label]) -> Bool {
  members(groups) == rows
    and (every group in groups { group.is_labeled(labels) })
    and (every label in 0..max_labels { holders(groups, label) <= 1 })
    and are_ranked(groups)
}

spec fn members(groups: [Group]) -> [u32] { groups.flat_map(group => group.rows) }

spec fn holders(groups: [Group], label: Int) -> Int {
  groups.count(group => group.label is some(held) and held == label)
}

spec fn Group.is_labeled(self, labels: [Label]) -> Bool {
  @history < histories
    and @size == @rows.size
    and if @label is some(label) {
      every row in @rows { row < labels.size and labels[row] == label }
    }
}

// Whether its rows have its latest allele at this site.
spec fn Group.agrees_with(self, site: [Bool]) -> Bool {
  every row in @rows { is_true(site, row) == (@history % 2 == 1) }
}

// Groups with the same history are always neighbors, which is what limits their number.
spec fn are_ranked(groups: [Group]) -> Bool {
  every j in 0..groups.size {
    every i in 0..j { rank(groups[i].history) <= rank(groups[j].history) }
  }
}

// Where a history comes in the order, which goes by the latest allele first.
spec fn rank(history: u8) -> Int {
  opaque

  claim 0 <= result < histories

  bits = Int(history)
  16 * (bits % 2) + 8 * (bits / 2 % 2) + 4 * (bits / 4 % 2) + 2 * (bits / 8 % 2) + bits / 16 % 2
}

// Cuts each group into a false part and a true part, and lists those in the new order.
fn Restorer.split_groups(edit self, ends: [u32], site: ProofOnly<List<Bool>>) {
  spec before = members(old @groups)

  proved require are_groups_of(@groups, before, @labels), before.size < 1 << 32
  proved require transform.are_run_ends(ends, before.size),
    transform.follows_runs(before, site, ends, 0)
  claim never panics
  claim terminates
  claim are_groups_of(@parts, transform.next_order(before, site), @labels)
  claim every part in @parts { part.agrees_with(site) }

  @parts.clear()
  @true_parts.clear()
  var at = u32(0), run: Size = 0
  for i, group in @groups {
    invariant at == members(@groups[..i]).size
    invariant members(@parts) == rows_with(false, members(@groups[..i]), site)
    invariant members(@true_parts) == rows_with(true, members(@groups[..i]), site)
    invariant every part in @parts { part.is_labeled(@labels) and part.agrees_with(site) }
    invariant every part in @true_parts { part.is_labeled(@labels) and part.agrees_with(site) }
    invariant every label in 0..max_labels {
      holders(@parts, label) + holders(@true_parts, label) <= holders(@groups[..i], label)
    }

    invariant are_ranked(@parts) and are_ranked(@true_parts)
    invariant every part in @parts {
      i > 0 and rank(part.history) <= rank(@groups[i - 1].history) / 2
    }

    invariant every part in @true_parts {
      i > 0 and 16 <= rank(part.history) <= 16 + rank(@groups[i - 1].history) / 2
    }

    proof {
      members_split(@groups, i)
      ranks_follow(group.history)
      transform.rows_with_join(members(@groups[..i]), group.rows, site)
      transform.sizes_add_up(group.rows, site)
      transform.rows_with_are_among(true, group.rows, site)
      prove before[at..at + group.size] == group.rows
    }

    trues = count_true(ends, edit run, at, at + group.size, proof_only(before), site)
    at += group.size

    falses = group.size - trues
    history = (group.history <<% 1) % histories
    if falses > 0 {
      label = if falses >= trues { group.label } else { none }
      spec rows = rows_with(false, group.rows, site)
      @parts.push(Group { history, size: falses, label, rows: proof_only(rows) })
    }

    if trues > 0 {
      label = if trues > falses { group.label } else { none }
      spec rows = rows_with(true, group.rows, site)
      @true_parts.push(Group { history: history | 1, size: trues, label, rows: proof_only(rows) })
    }
  }

  proof members_join(@parts, @true_parts)
  @parts.extend(@true_parts)
}

// Counts the true alleles in `start..end` of the order, and moves `run` on from start's to end's.
inline fn count_true(
  ends: [u32],
  edit run: Size,
  start: u32,
  end: u32,
  rows: ProofOnly<List<u32>>,
  site: ProofOnly<List<Bool>>,
) -> u32 {
  proved require transform.are_run_ends(ends, rows.size),
    transform.follows_runs(rows, site, ends, 0)
  proved require run < ends.size and transform.start_of(ends, run) <= start <= ends[run]
  proved require start <= end <= rows.size
  claim never panics
  claim terminates
  claim run < ends.size and transform.start_of(ends, run) <= end <= ends[run]
  claim result == rows_with(true, rows[start..end], site).size

  var at = start, trues = u32(0)
  while ends[run] < end {
    invariant run < ends.size and transform.start_of(ends, run) <= at <= ends[run]
    invariant start <= at <= end and trues <= at - start
    invariant trues == rows_with(true, rows[start..at], site).size
    decreases ends.size - run

    proof transform.run_has_one_allele(ends, rows.size, run)
    proof transform.same_allele(rows[at..ends[run]], site, run % 2 == 1)
    trues += u32(run % 2) * (ends[run] - at)
    at = ends[run]
    run += 1
  }

  proof transform.run_has_one_allele(ends, rows.size, run)
  proof transform.same_allele(rows[at..end], site, run % 2 == 1)
  trues + u32(run % 2) * (end - at)
}

// Makes the parts into the new groups.
fn Restorer.join_parts(edit self, site: ProofOnly<List<Bool>>) {
  proved require are_groups_of(@parts, @order.rows, @labels)
  proved require every part in @parts { part.agrees_with(site) }
  claim never panics
  claim are_groups_of(@groups, @order.rows, @labels)
  claim every group in @groups { group.agrees_with(site) }
  claim @groups.size < max_labels

  rows = @order.rows[..]
  @groups.clear()
  var start: Size = 0
  spec var large = 0  // How many groups have the history of the one before.
  for i, part in @parts {
    invariant members(@groups) == members(@parts[..i]) and start == members(@groups).size
    invariant @labels.size == rows.size
    invariant every group in @groups { group.is_labeled(@labels) }
    invariant every later in @parts[i..] { later.is_labeled(@labels) }
    invariant every group in @groups { group.agrees_with(site) }
    invariant every label in 0..max_labels {
      holders(@groups, label) <= holders(@parts[..i], label)
    }

    invariant are_ranked(@groups)
    invariant every group in @groups {
      i > 0 and rank(group.history) <= rank(@parts[i - 1].history)
    }

    // Each group either has a higher rank than the one before, or is large. Under 32 can be large.
    invariant large >= 0 and large * (rows.size / max_large_groups + 1) <= start
    invariant if @groups.last() is some(last) { @groups.size <= rank(last.history) + 1 + large }

    proof members_split(@parts, i)
    spec earlier = @groups
    if @groups.last() is some(last)
        and last.history == part.history
        and min(last.size, part.size) <= rows.size / max_large_groups {
      spec (front, was) = (earlier[..earlier.size - 1], @labels)
      proof members_split(earlier, earlier.size - 1)
      prove earlier == front + [last]
      prove rows == members(front) + (last.rows + part.rows) + members(@parts[i + 1..])
      both = join(last, part, rows[start - last.size..start + part.size], edit @labels)
      proof others_stay_labeled(front, both.rows, @parts[i + 1..], was, @labels)
      @groups[@groups.size - 1] = both
      prove @groups == front + [both]
      proof members_join(front, [both])
    } else {
      proof if earlier.last() is some(last) and last.history != part.history {
        ranks_differ(last.history, part.history)
      }

      spec large += Int(earlier.last() is some(last) and last.history == part.history)
      @groups.push(part)
    }

    start += part.size
  }

  prove @parts[..@parts.size] == @parts

  // That leaves a label to spare.
  prove large < max_large_groups
}

// Joins two neighbors, which have these rows. The larger one's label is kept, if it has one.
inline fn join(front: Group, back: Group, rows: [u32], edit labels: [Label]) -> Group {
  proved require front.is_labeled(labels), back.is_labeled(labels), rows == front.rows + back.rows
  proved require rows.size < 1 << 32, every row in rows { row < labels.size }
  proved require rows.all_distinct(row => row), labels.size < 1 << 32
  claim never panics
  claim result.is_labeled(labels), result.rows == rows, result.history == front.history
  claim result.label == front.label or result.label == back.label
  claim every row in 0..labels.size { labels[row] == (old labels)[row] or rows.has(u32.wrap(row)) }

  var both = Group { ..front, size: front.size + back.size, rows: proof_only(rows) }
  if back.label is some(label) and (front.label is none or back.size > front.size) {
    set_labels(edit labels, rows[..front.size], label)
    both.label = label
  } else if front.label is some(label) {
    set_labels(edit labels, rows[front.size..], label)
  }

  both
}

// Gives an unused label to each group that has none, and returns each label's allele.
fn Restorer.label_new_groups(edit self, site: ProofOnly<List<Bool>>) -> Alleles {
  proved require are_groups_of(@groups, @order.rows, @labels), @groups.size < max_labels
  proved require every group in @groups { group.agrees_with(site) }
  claim never panics
  claim are_groups_of(@groups, @order.rows, @labels)
  claim every group in @groups { group.label is not none }
  claim every row in @order.rows { (result[@labels[row]] != 0) == is_true(site, row) }

  var unused = u64.max_value()
  for i, group in @groups {
    invariant every label in 0..max_labels {
      has_bit(unused, label) == (holders(@groups[..i], label) == 0)
    }

    if group.label is some(label) { unused &= ~(u64(1) << Int(label)) }
  }

  prove @groups[..@groups.size] == @groups
  var alleles = [u8(0); max_labels], start: Size = 0
  for i in 0..@groups.size {
    invariant @groups.size == old @groups.size and @labels.size == @order.rows.size
    invariant members(@groups) == @order.rows and start == members(@groups[..i]).size
    invariant every group in @groups { group.is_labeled(@labels) }
    invariant every group in @groups { group.agrees_with(site) }
    invariant every label in 0..max_labels {
      holders(@groups, label) == Int(not has_bit(unused, label))
    }

    invariant are_ranked(@groups)
    invariant every group in @groups[..i] {
      group.label is some(label) and alleles[label] == group.history % 2
    }

    group = @groups[i]
    spec (front, back, was) = (@groups[..i], @groups[i + 1..], @labels)
    proof members_split(@groups, i)
    proof holders_split(@groups, i)
    proof a_label_is_unused(@groups, unused)
    prove @groups == front + [group] + back
    label: Label = group.label else u8(masks.first_set_bit(unused))
    prove holders(front, label) == 0
    if group.label is none {
      unused = masks.clear_first_set_bit(unused)
      prove @order.rows[start..start + group.size] == group.rows
      set_labels(edit @labels, @order.rows[start..start + group.size], label)
      proof others_stay_labeled(front, group.rows, back, was, @labels)
      @groups[i].label = label
      prove @groups[..i] == front and @groups[i + 1..] == back
      proof members_split(@groups, i)
    }

    alleles[label] = group.history % 2
    start += group.size
  }

  proof members_are_in_groups(@groups)
  alleles
}

simd fn look_up(labels: [Label], alleles: Alleles) -> List<Bool> {
  claim result == labels.map(label => alleles[label] != 0)

  simd512.enable()
  labels.map(label => alleles[label] != 0)
}

// Returns the site that's false at the first so many of these rows, and true at the rest.
pub fn scatter(rows: [u32], falses: Size, expected: ProofOnly<List<Bool>>) -> List<Bool> {
  proved require transform.has_each_row_once(rows), falses <= rows.size, expected.size == rows.size
  proved require every at, row in rows { is_true(expected, row) == (at >= falses) }
  claim never panics
  claim result == expected

  // Filling is far faster than scattering, so only the rarer allele is scattered.
  rarer = 2 * falses >= rows.size
  scattered = if rarer { rows[falses..] } else { rows[..falses] }
  var site = List.filled(rows.size, not rarer)
  for row in scattered {
    invariant every other in 0..site.size { site[other] != rarer or expected[other] == rarer }

    site[row] = rarer
  }

  proof transform.every_row_is_somewhere(rows)
  site
}
