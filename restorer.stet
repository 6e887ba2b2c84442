// Puts a site's alleles back in their original rows, without following the order row by row.
//
// The order is cut into at most 64 *groups*, each of rows that have had the same alleles lately,
// and each row holds its group's *label*. A site is then one vector pass that looks up the allele
// of each label.
//
// Each site splits some groups and lets others join. The larger part keeps its label, so among
// relatives only a few rows need a new one.

import masks
import cpu/simd512
import ./labels { Alleles, Label, max_labels, set_labels }
import ./transform { Haplotypes, Order }

// Neighbors join if their last five alleles match, unless each has over a 32nd of the rows. So
// there are at most 32 groups that are large, and 32 that are alone with their history.
const histories = 32
const max_large_groups = max_labels - histories

type Group {
  history: u8,  // The last five alleles, with the latest in the lowest bit.
  size: u32,
  label: Label?,  // It's none from when the group splits off until its rows have been labeled.
}

pub type Restorer {
  pub readonly order: Order,
  has_groups: Bool,
  labels: List<Label>,      // There's one for each original row.
  groups: List<Group>,      // They cover the order from start to end.
  parts: List<Group> = [],  // This and the next are scratch space.
  true_parts: List<Group> = [],
} where labels.size == order.rows.size

// With fewer rows than `min_grouped`, keeping groups would cost more than it saves.
pub fn Restorer.new(haplotypes: Haplotypes, min_grouped: Size = 4096) -> Restorer {
  Restorer {
    order: Order.new(haplotypes),
    has_groups: haplotypes >= min_grouped,
    labels: List<Label>.filled(haplotypes, 0),
    groups: [Group { history: 0, size: u32(haplotypes), label: 0 }],
  }
}

// Returns the site that has these run ends, and moves the order on to the next site.
pub fn Restorer.restore(edit self, ends: [u32]) -> List<Bool> {
  claim result.size == old @order.rows.size
  tested claim if (old self).is_consistent() and transform.are_run_ends(ends, @labels.size) {
    transform.follows_runs(old @order.rows, result, ends, 0) and @is_consistent()
  }

  @order.advance(ends)
  if not @has_groups { return scatter(@order.rows, transform.count_false(ends)) }

  @split_groups(ends)
  @join_parts()
  alleles = @label_new_groups()
  look_up(@labels, alleles)
}

spec fn Restorer.is_consistent(self) -> Bool {
  transform.has_each_row_once(@order.rows) and (not @has_groups or @are_groups_right())
}

// Whether the groups cover the order, and each has a label of its own that its rows hold.
spec fn Restorer.are_groups_right(self) -> Bool {
  @groups.all(group => group.history < histories)
    and Set.of(@groups.filter_map(group => group.label)).size == @groups.size
    and @order.rows.map(row => some(@labels[row]))
      == @groups.flat_map(group => range_list(0, group.size).map(_ => group.label))
}

// Cuts each group into a false part and a true part, and lists those in the new order.
fn Restorer.split_groups(edit self, ends: [u32]) {
  @parts.clear()
  @true_parts.clear()
  var at = u32(0), run: Size = 0
  for group in @groups {
    end = at + group.size
    var trues = u32(0)
    while ends[run] < end {
      trues += u32(run % 2) * (ends[run] - at)
      at = ends[run]
      run += 1
    }

    trues += u32(run % 2) * (end - at)
    at = end

    falses = group.size - trues
    history = (group.history <<% 1) % histories
    if falses > 0 {
      label = if falses >= trues { group.label } else { none }
      @parts.push(Group { history, size: falses, label })
    }

    if trues > 0 {
      label = if trues > falses { group.label } else { none }
      @true_parts.push(Group { history: history | 1, size: trues, label })
    }
  }

  @parts.extend(@true_parts)
}

// Makes the parts into the new groups.
fn Restorer.join_parts(edit self) {
  rows = @order.rows[..]
  @groups.clear()
  var start: Size = 0
  for part in @parts {
    if edit @groups.last() is some(last)
        and last.history == part.history
        and min(last.size, part.size) <= rows.size / max_large_groups {
      if part.label is some(label) and (last.label is none or part.size > last.size) {
        set_labels(edit @labels, rows[start - last.size..start], label)
        last.label = label
      } else if last.label is some(label) {
        set_labels(edit @labels, rows[start..start + part.size], label)
      }

      last.size += part.size
    } else {
      @groups.push(part)
    }

    start += part.size
  }
}

// Gives an unused label to each group that has none, and returns each label's allele.
fn Restorer.label_new_groups(edit self) -> Alleles {
  var unused = u64.max_value()
  for group in @groups {
    if group.label is some(label) { unused &= ~(u64(1) << Int(label)) }
  }

  var alleles = [u8(0); max_labels], start: Size = 0
  for edit group in @groups {
    label: Label = group.label else u8(masks.first_set_bit(unused))
    if group.label is none {
      unused = masks.clear_first_set_bit(unused)
      set_labels(edit @labels, @order.rows[start..start + group.size], label)
      group.label = label
    }

    alleles[label] = group.history % 2
    start += group.size
  }

  alleles
}

simd fn look_up(labels: [Label], alleles: Alleles) -> List<Bool> {
  simd512.enable()
  labels.map(label => alleles[label] != 0)
}

// Returns the site that's false at the first so many of these rows, and true at the rest.
fn scatter(rows: [u32], falses: Size) -> List<Bool> {
  // Filling is far faster than scattering, so only the rarer allele is scattered.
  rarer = 2 * falses >= rows.size
  var site = List.filled(rows.size, not rarer)
  for row in (if rarer { rows[falses..] } else { rows[..falses] }) { site[row] = rarer }
  site
}
