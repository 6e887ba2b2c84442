// Finds a site's runs, mostly without following the order row by row.
//
// The order is cut into *groups*, each of rows that have had the same alleles lately. A large group
// is made a *family*, which has a label and a roster. At each site:
//
// 1. A few of each family's rows are sampled, to guess its usual allele.
// 2. One vector pass over the site finds the *strays*, which have the other one (strays.stet).
// 3. The roster says where the strays are in the order (roster.stet), which gives the family's
//    runs. The rows that are in no family are *loose*, and are read one at a time.
// 4. The strays become loose. Once they've agreed with a neighboring family for some sites, they
//    join it.
//
// The guesses, and the numbers that decide who joins whom, only affect the speed.

import masks
import ./labels { Alleles, Label, max_labels, set_labels }
import ./limits { usual_min_grouped }
import ./proofs/bits
import ./proofs/run_ends { are_right_before, has_ended_at, has_rows_at, in_order, open_allele }
import ./roster { Roster, Seat }
import ./strays { StrayFinder }
import ./transform { Haplotypes, Order, is_true, rows_with }

part proofs/run_finder

const loose: Label = 0

// A bit for each label that a family can have.
const family_labels = ~u64(1)

const samples = 5

// Loose rows are read in batches that fit in the fastest cache. It's a multiple of 64.
const batch_size = 512

// How many sites two neighbors have to agree at before they join, by how many are families. It
// takes longer where a mistake would cost more.
const sites_to_join: [Int; 3] = [5, 7, 16]

type Group {
  history: u32,  // The last alleles, with the latest in the lowest bit.
  size: u32,
  label: Label,
  rows: ProofOnly<List<u32>>,  // Its stretch of the order.
}

// A group becomes a family at `min` rows, and stays one down to half of that.
pub data FamilySizes { min: Size, max: Size } where 2 <= min <= max <= roster.max_rows

// Groups are only kept if there are enough rows for this many of the smallest families.
const families_to_group = 8

fn FamilySizes.min_grouped(self) -> Int { families_to_group * @min }

pub type RunFinder {
  pub readonly order: Order,
  sizes: FamilySizes,
  groups: List<Group>,  // They cover the order from start to end.
  labels: List<Label>,  // This and the next have one for each original row.
  seats: List<Seat>,
  rosters: List<Roster>,  // There's one for each label.
  unused_labels: u64 = family_labels,
  average_runs: Size = 0,  // This is over about the last eight sites.

  // The rest is scratch space.
  strays: StrayFinder,
  places: List<u16> = [],
  parts: List<Group> = [],
  true_parts: List<Group> = [],
}

pub fn RunFinder.new(haplotypes: Haplotypes) -> RunFinder {
  claim result.is_consistent(), result.order.rows.size == haplotypes, result.order.sites.is_empty()
  claim result.order.start == transform.original_order(haplotypes)
  claim (haplotypes >= result.sizes.min_grouped()) == (haplotypes >= usual_min_grouped)

  // The labels are kept for the groups that hold most of the rows.
  least = usual_min_grouped / families_to_group
  smallest = (haplotypes / (2 * max_labels)).clamp(least, roster.max_rows / 4)
  RunFinder.with_sizes(haplotypes, FamilySizes { min: smallest, max: roster.max_rows })
}

pub fn RunFinder.with_sizes(haplotypes: Haplotypes, sizes: FamilySizes) -> RunFinder {
  claim result.is_consistent(), result.order.rows.size == haplotypes, result.order.sites.is_empty()
  claim result.order.start == transform.original_order(haplotypes)

  order = Order.new(haplotypes)
  groups: List<Group> = [
    Group { history: 0, size: u32(haplotypes), label: loose, rows: proof_only(order.rows) },
  ]
  RunFinder {
    order,
    sizes,
    groups,
    labels: List<Label>.filled(haplotypes, loose),
    seats: List<Seat>.filled(haplotypes, 0),
    rosters: List.filled(max_labels, Roster.new()),
    strays: StrayFinder.new(haplotypes),
  }
}

// Replaces `ends` with the run ends of a site, whose alleles are in their original rows, and moves
// the order on to the next site.
pub fn RunFinder.find_runs(edit self, site: [Bool], edit ends: List<u32>) {
  spec before = old @order.rows

  require site.size == @order.rows.size
  proved require @is_consistent()
  claim never panics
  claim terminates
  claim transform.are_run_ends(ends, site.size), transform.site_from(before, ends) == site
  claim @is_consistent(), @order.rows.size == site.size, @order.sites == old @order.sites + [site]
  claim @order.start == old @order.start

  if site.size < @sizes.min_grouped() {
    ends.clear()
    _ = read_loose(@order.rows, 0, site, edit ends, proof_only(in_order(before, site)))
    end_last_run(edit ends, site, proof_only(before))
    proof transform.runs_decide_site(before, site, ends)
    return @order.advance(ends)
  }

  unusual = @guess_unusual(site)
  @mark_strays(site, unusual)
  @split_groups(site, unusual, edit ends)
  @order.advance(ends)
  @join_parts()

  // A stray costs as much as a few dozen loose rows, so families only pay while runs are long.
  @average_runs = (7 * @average_runs + ends.size) / 8
  if @average_runs <= site.size / 32 {
    @review_families()
  } else if @average_runs > site.size / 16 {
    @disband_families()
  }
}

// Returns the allele that would make a row of each family a stray. At least one row isn't.
fn RunFinder.guess_unusual(self, site: [Bool]) -> Alleles {
  proved require are_groups_of(@groups, @order.rows, @seating()), site.size == @order.rows.size
  claim never panics
  claim result[loose] == strays.neither
  claim every group in @groups { group.has_guess(site, result) }

  var unusual = [strays.neither; max_labels], start: Size = 0
  for i, group in @groups {
    invariant start == members(@groups[..i]).size and unusual[loose] == strays.neither
    invariant every earlier in @groups[..i] { earlier.has_guess(site, unusual) }

    proof groups_split(@groups, i)
    proof seated_means(group, @seating())
    if group.label != loose {
      proof holders_are_found(@groups[..i])
      unusual[group.label] = u8(not sample(@order.rows[start..start + group.size], site))
    }

    start += group.size
  }

  unusual
}

// Returns the allele that most of a few evenly spaced rows have.
inline fn sample(rows: [u32], site: [Bool]) -> Bool {
  proved require not rows.is_empty(), every row in rows { row < site.size }
  claim never panics
  claim any row in rows { is_true(site, row) == result }

  var trues = 0
  for k in 0..samples {
    at = rows.size * (2 * k + 1) / (2 * samples)
    trues += Int(site[rows[at]])
  }

  2 * trues >= samples
}

// Marks the strays on their rosters and makes them loose, or if there are many, makes every row so.
simd fn RunFinder.mark_strays(edit self, site: [Bool], unusual: Alleles) {
  spec was = (old self).seating()

  proved require are_groups_of(@groups, @order.rows, @seating()), site.size == @order.rows.size
  proved require @strays.has_room_for(site.size), unusual[loose] == strays.neither
  proved require every group in @groups { group.has_guess(site, unusual) }
  claim never panics
  claim terminates
  claim cover(@groups, @order.rows, @seating()), @strays.has_room_for(site.size)
  claim every group in @groups { group.is_ready(@seating(), @strays.rows, site, unusual) }

  if @unused_labels == family_labels
      or not @strays.find(site, @labels, unusual, @seats, site.size / 8) {
    @disband_families()

    return
  }

  for i, row in @strays.rows {
    invariant @labels.size == site.size and @rosters.size == max_labels
    invariant every group in @groups { group.is_marked(@seating(), @strays.rows[..i]) }

    spec (before, marked, label) = (@seating(), @strays.rows[..i], was.labels[row])
    proof {
      prove not marked.has(row) and @strays.rows[..i + 1] == marked + [row]
      label_finds_family(@groups, @order.rows, was, row)
      if @groups.first_where(group => group.label == label) is some(family) {
        can_be_marked(family, before, marked, row)
      }

      prove @labels[row] == label and @rosters[label].filled_seats().has(@seats[row])
    }

    @rosters[@labels[row]].mark_leaving(@seats[row])
    @labels[row] = loose
    prove every group in @groups { group.is_marked(@seating(), marked + [row]) } by {
      one_more_is_marked(group, before, @seating(), marked, row, label)
    }
  }

  prove every group in @groups { group.is_ready(@seating(), @strays.rows, site, unusual) } by {
    seated_means(group, was)
  }
}

// Finds each group's runs. That cuts it into a false part and a true part, and those are left in
// `parts`, in the next site's order.
fn RunFinder.split_groups(edit self, site: [Bool], unusual: Alleles, edit ends: List<u32>) {
  spec rows = old @order.rows

  proved require cover(@groups, rows, @seating()), site.size == rows.size
  proved require every group in @groups { group.is_ready(@seating(), @strays.rows, site, unusual) }
  claim never panics
  claim terminates
  claim transform.are_run_ends(ends, site.size), transform.follows_runs(rows, site, ends, 0)
  claim are_groups_of(@parts, transform.next_order(rows, site), @seating())

  ends.clear()
  @parts.clear()
  @true_parts.clear()
  var start: Size = 0
  proof run_ends.begin(in_order(rows, site))
  proof transform.partition_keeps_rows(rows, site)
  for i in 0..@groups.size {
    invariant start == members(@groups[..i]).size and @rosters.size == max_labels
    invariant members(@parts) == rows_with(false, members(@groups[..i]), site)
    invariant members(@true_parts) == rows_with(true, members(@groups[..i]), site)
    invariant every label in 1..max_labels {
      holders(@parts, label) + holders(@true_parts, label) == holders(@groups[..i], label)
    }

    invariant every part in @parts { part.is_seated(@seating()) }
    invariant every part in @true_parts { part.is_seated(@seating()) }

    group = @groups[i]
    spec was = @seating()
    proof groups_split(@groups, i)
    proof transform.rows_with_join(members(@groups[..i]), group.rows, site)
    proof transform.sizes_add_up(group.rows, site)

    usual = unusual[group.label] == 0
    prove group.label == loose or not rows_with(usual, group.rows, site).is_empty()

    trues = @read_group(group, start, site, unusual, edit ends)
    proof others_keep_rosters(@parts, @groups[i + 1..], group.label, was, @seating(), @strays.rows)
    proof others_keep_rosters(@true_parts, [], group.label, was, @seating(), @strays.rows)

    history = group.history <<% 1
    if trues < group.size {
      label = if usual { loose } else { group.label }
      part = Group {
        history,
        size: u32(group.size - trues),
        label,
        rows: proof_only(rows_with(false, group.rows, site)),
      }

      @parts.push(part)
    }

    if trues > 0 {
      label = if usual { group.label } else { loose }
      part = Group {
        history: history | 1,
        size: u32(trues),
        label,
        rows: proof_only(rows_with(true, group.rows, site)),
      }

      @true_parts.push(part)
    }

    start += group.size
  }

  end_last_run(edit ends, site, proof_only(rows))
  proof groups_join(@parts, @true_parts)
  @parts.extend(@true_parts)
}

// Adds the run ends of a group that begins at `start`, and returns how many of its rows are true.
inline fn RunFinder.read_group(
  edit self,
  group: Group,
  start: Size,
  site: [Bool],
  unusual: Alleles,
  edit ends: List<u32>,
) -> Size {
  spec was = (old self).seating()
  spec sorted = in_order(old @order.rows, site)
  spec is_usual = unusual[group.label] == 0

  proved require group.is_ready(was, @strays.rows, site, unusual),
    was.fits(@order.rows),
    site.size == @order.rows.size
  proved require start + group.rows.size <= site.size
    and @order.rows[start..start + group.rows.size] == group.rows
  proved require are_right_before(ends, sorted, start)
  claim never panics
  claim terminates
  claim group.size == group.rows.size, are_right_before(ends, sorted, start + group.size)
  claim result == rows_with(true, group.rows, site).size
  claim group.is_part_seated(false, is_usual, site, @seating()),
    group.is_part_seated(true, is_usual, site, @seating())
  claim @rosters.size == max_labels and every label in 1..max_labels {
    label == group.label or identical(@rosters[label], was.rosters[label])
  }

  prove group.size == group.rows.size
  prove has_rows_at(sorted, start, group.rows, site)
  if group.label == loose {
    proof loose_parts_are_seated(group, was, @strays.rows, site, is_usual)
    return read_loose(
      @order.rows[start..start + group.size],
      start,
      site,
      edit ends,
      proof_only(sorted),
    )
  }

  usual = unusual[group.label] == 0
  spec marks = group.rows.map(row => is_true(site, row) != usual)
  prove @rosters[group.label].filled_seats() == roster.seats_of(group.rows, @seats)

  proof strays_leave(@rosters[group.label], group.rows, @seats, site, usual)
  @rosters[group.label].remove_leaving(edit @places)
  prove @places == roster.places_of(marks)
  proof family_parts_are_seated(group, was, @seating(), @strays.rows, site, unusual)
  proof transform.sizes_add_up(group.rows, site)
  prove every at in start..start + group.size { marks[at - start] == (sorted[at] != usual) }
  read_family(@places, start, usual, edit ends, proof_only(sorted), proof_only(group.size))
  if usual { group.size - @places.size } else { @places.size }
}

// Adds the run ends of some rows that begin at `start` in the order, and returns how many are true.
// Here and below, `sorted` is the whole site, read in the current order.
simd fn read_loose(
  rows: [u32],
  start: Size,
  site: [Bool],
  edit ends: List<u32>,
  sorted: ProofOnly<List<Bool>>,
) -> Size {
  proved require every row in rows { row < site.size }
  proved require has_rows_at(sorted, start, rows, site), are_right_before(ends, sorted, start)
  claim never panics
  claim terminates
  claim are_right_before(ends, sorted, start + rows.size),
    result == rows_with(true, rows, site).size

  // A stray may have ended its run here, before these rows were known.
  proof if has_ended_at(ends, start) { run_ends.reopen_run(ends, sorted, start) }
  if ends.last() == u32(start) { ends.pop() }

  // Comparing 64 neighbors at once avoids a branch for each row, which unrelated data mispredicts.
  var alleles = [false; batch_size], trues: Size = 0, previous = u64(ends.size % 2)
  spec var done = 0
  for batch_start in 0..rows.size by batch_size {
    invariant done == min(batch_start, rows.size) and trues <= done
    invariant are_right_before(ends, sorted, start + done) and not has_ended_at(ends, start + done)
    invariant done == rows.size or previous == ends.size % 2
    invariant trues == rows_with(true, rows[..done], site).size

    batch = rows[batch_start..min(batch_start + batch_size, rows.size)]
    for i, row in batch {
      invariant every j in 0..i { alleles[j] == sorted[start + batch_start + j] }

      alleles[i] = site[row]
    }

    for at in 0..batch.size by 64 {
      invariant done == batch_start + min(at, batch.size) and trues <= done
      invariant are_right_before(ends, sorted, start + done)
        and not has_ended_at(ends, start + done)
      invariant done == rows.size or previous == ends.size % 2

      spec count = min(64, batch.size - at)
      in_batch = u64.max_value() >> max(0, at + 64 - batch.size)
      prove every k in 0..64 { has_bit(in_batch, k) == (k < count) }
      word = masks.bitmask_x64(k => alleles[at + k]) & in_batch
      prove run_ends.is_word_at(sorted, start + done, count, word)
      proof bits.low_bits_are_counted(word, word, count)
      proof run_ends.word_counts_trues(rows, site, done, word, count)
      trues += word.count_ones()

      changes = (word ^ ((word <<% 1) | previous)) & in_batch
      proof bits.changes_compare_neighbors(word, previous, in_batch)
      push_changes(changes, start + batch_start + at, edit ends, sorted, proof_only(count))
      previous = word >> 63
      prove count < 64 or has_bit(word, 63) == open_allele(ends)
      spec done += count
      prove at % 64 == 0
    }
  }

  trues
}

// Ends a run at each bit that's set. Those are where the `count` alleles from `start` on differ
// from the one before.
inline fn push_changes(
  changes: u64,
  start: Int,
  edit ends: List<u32>,
  sorted: ProofOnly<List<Bool>>,
  count: ProofOnly<Int>,
) {
  proved require 0 <= start and 0 < count <= 64 and start + count <= sorted.size < 1 << 32
  proved require are_right_before(ends, sorted, start), not has_ended_at(ends, start)
  proved require has_bit(changes, 0) == (sorted[start] != open_allele(ends))
  proved require every k in 1..64 {
    has_bit(changes, k) == (k < count and sorted[start + k] != sorted[start + k - 1])
  }

  claim never panics
  claim terminates
  claim are_right_before(ends, sorted, start + count), not has_ended_at(ends, start + count)
  claim open_allele(ends) == sorted[start + count - 1]

  var left = changes
  spec var from = 0
  while left != 0 {
    invariant are_right_before(ends, sorted, start + from) and not has_ended_at(ends, start + from)
    invariant open_allele(ends)
      == if from == 0 { open_allele(old ends) } else { sorted[start + from - 1] }
    invariant every k in 0..64 { has_bit(left, k) == (k >= from and has_bit(changes, k)) }
    decreases 64 - from

    at = start + masks.first_set_bit(left)
    proof {
      prove every i in start + from..at {
        not has_bit(left, i - start) and not has_bit(changes, i - start)
      }

      run_ends.no_changes(sorted, start + from, at, open_allele(ends))
      run_ends.extend_run(ends, sorted, start + from, at)
      run_ends.extend_run(ends + [u32(at)], sorted, at, at + 1)
    }

    ends.push(u32(at))
    left = masks.clear_first_set_bit(left)
    spec from = at + 1 - start
  }

  proof run_ends.no_changes(sorted, start + from, start + count, open_allele(ends))
}

// Adds the run ends of a family that begins at `start`, given its strays' places within it.
fn read_family(
  places: [u16],
  start: Size,
  usual: Bool,
  edit ends: List<u32>,
  sorted: ProofOnly<List<Bool>>,
  family_size: ProofOnly<Int>,
) {
  spec end = start + family_size

  proved require start <= end <= sorted.size < 1 << 32, are_right_before(ends, sorted, start)
  proved require every place in places { place < family_size and sorted[start + place] != usual }
  proved require every j in 0..places.size {
    every i in 0..j { places[i] < places[j] }
  }

  proved require every at in start..end {
    sorted[at] == usual or any place in places { start + place == at }
  }

  claim never panics
  claim are_right_before(ends, sorted, end)

  if (ends.size % 2 == 1) != usual { switch_allele(edit ends, start, sorted) }
  if places.is_empty() { return }
  switch_allele(edit ends, start + places[0], sorted)
  proof run_ends.extend_run(ends, sorted, start + places[0], start + places[0] + 1)

  // The gap before each stray is written whether or not it's empty, which saves a branch.
  var size: Size = ends.size, gap_start = u32(start + places[0] + 1)
  ends.grow_by(2 * places.size, 0)
  for i, place in places[1..] {
    invariant size + 2 * (places.size - i) <= ends.size and gap_start == start + places[i] + 1
    invariant are_right_before(ends[..size], sorted, gap_start)
      and not has_ended_at(ends[..size], gap_start)
    invariant open_allele(ends[..size]) != usual

    at = u32(start + place)
    spec (done, with_gap) = (ends[..size], ends[..size] + [gap_start] + [at])
    proof if at == gap_start {
      run_ends.extend_run(done, sorted, at, at + 1)
    } else {
      run_ends.end_run(done, sorted, gap_start)
      run_ends.extend_run(done + [gap_start], sorted, gap_start, at)
      run_ends.extend_run(with_gap, sorted, at, at + 1)
    }

    ends[size] = gap_start
    ends[size + 1] = at
    size += 2 * Int(at != gap_start)
    gap_start = at + 1
  }

  spec closed = ends[..size] + [gap_start]
  proof run_ends.extend_run(closed, sorted, gap_start, end)
  ends[size] = gap_start
  ends.truncate(size + 1)
}

// Two switches at one place cancel out.
inline fn switch_allele(edit ends: List<u32>, at: Int, sorted: ProofOnly<List<Bool>>) {
  proved require 0 <= at < 1 << 32, are_right_before(ends, sorted, at)
  claim are_right_before(ends, sorted, at), open_allele(ends) != open_allele(old ends)

  if ends.last() == u32(at) { ends.pop() } else { ends.push(u32(at)) }
}

inline fn end_last_run(edit ends: List<u32>, site: [Bool], rows: ProofOnly<List<u32>>) {
  proved require rows.size == site.size < 1 << 32,
    are_right_before(ends, in_order(rows, site), site.size)
  claim transform.are_run_ends(ends, site.size), transform.follows_runs(rows, site, ends, 0)

  if ends.last() != u32(site.size) { ends.push(u32(site.size)) }
}

// Makes the parts into the new groups, by joining the neighbors that have agreed for long enough.
fn RunFinder.join_parts(edit self) {
  proved require are_groups_of(@parts, @order.rows, @seating())
  claim never panics
  claim terminates
  claim are_groups_of(@groups, @order.rows, @seating())

  @groups.clear()
  var start: Size = 0
  for i in 0..@parts.size {
    invariant are_groups_of(@groups + @parts[i..], @order.rows, @seating())
    invariant start == members(@groups).size

    part = @parts[i]
    spec (earlier, later, was) = (@groups, @parts[i + 1..], @seating())
    proof seated_means(part, was)
    proof window_is_slice(earlier, [part], later, @order.rows, was)
    if @groups.last() is some(last) and can_join(last, part, @sizes) {
      spec front = earlier[..earlier.size - 1]
      proof groups_split(earlier, earlier.size - 1)
      proof seated_means(last, was)
      proof window_is_slice(front, [last, part], later, @order.rows, was)
      both = @join(last, part, start)
      proof rewrite(front, [last, part], later, [both], @order.rows, was, @seating())
      @groups[@groups.size - 1] = both
      prove @groups == front + [both]
      proof groups_join(front, [both])
    } else {
      @groups.push(part)
    }

    start += part.size
  }
}

fn can_join(front: Group, back: Group, sizes: FamilySizes) -> Bool {
  families = Int(front.label != loose) + Int(back.label != loose)
  (front.history ^ back.history).trailing_zeros() >= sites_to_join[families]
    and (families == 0 or Int(front.size) + back.size <= sizes.max)
}

// Joins two groups that meet at `middle`. The larger family, if there is one, takes in the rest.
fn RunFinder.join(edit self, front: Group, back: Group, middle: Size) -> Group {
  spec was = (old self).seating()

  proved require was.fits(@order.rows), front.is_seated(was), back.is_seated(was)
  proved require front.size <= middle <= @order.rows.size - back.size
    and @order.rows[middle - front.size..middle + back.size] == front.rows + back.rows
  proved require roster.are_rows_of(front.rows + back.rows, @seats)
  proved require (front.label == loose and back.label == loose)
    or front.size + back.size <= @sizes.max
  proved require every label in 1..max_labels {
    holders([front, back], label) + Int(has_bit(was.unused, label)) <= 1
  }

  claim never panics
  claim terminates
  claim result.is_seated(@seating()), is_rewrite([front, back], was, [result], @seating())

  rows = @order.rows[middle - front.size..middle + back.size]
  prove rows[..front.size] == front.rows and rows[front.size..] == back.rows
  history = if back.size > front.size { back.history } else { front.history }
  both = Group { history, size: front.size + back.size, label: front.label, rows: proof_only(rows) }
  if back.label != loose and (front.label == loose or back.size > front.size) {
    set_labels(edit @labels, rows[..front.size], back.label)
    @rosters[back.label].join_front(rows, front.size, edit @seats)
    @release(front.label)
    return Group { ..both, label: back.label }
  }

  if front.label != loose {
    set_labels(edit @labels, rows[front.size..], front.label)
    @rosters[front.label].join_back(rows, back.size, edit @seats)
    @release(back.label)
  }

  both
}

// Makes families of large loose groups, and disbands those that have become small.
fn RunFinder.review_families(edit self) {
  proved require are_groups_of(@groups, @order.rows, @seating())
  claim never panics
  claim terminates
  claim are_groups_of(@groups, @order.rows, @seating())

  var start: Size = 0, i: Size = 0
  while i < @groups.size {
    invariant are_groups_of(@groups, @order.rows, @seating())
    invariant i <= @groups.size and start == members(@groups[..i]).size <= @order.rows.size
    decreases (@order.rows.size - start, @groups.size - i)

    spec (front, group, back, was) = (@groups[..i], @groups[i], @groups[i + 1..], @seating())
    proof groups_split(@groups, i)
    proof seated_means(group, was)
    proof window_is_slice(front, [group], back, @order.rows, was)
    Group { size, label, .. } = @groups[i]
    if label == loose {
      if size >= @sizes.min and @unused_labels != 0 { @found_family(i, start) }
    } else if size < @sizes.min / 2 {
      set_labels(edit @labels, @order.rows[start..start + size], loose)
      @release(label)
      @groups[i].label = loose
      prove @groups == front + [@groups[i]] + back
      prove @groups[i].is_seated(@seating()) by { unfold Group.is_seated }
      proof rewrite(front, [group], back, [@groups[i]], @order.rows, was, @seating())
    } else if @rosters[label].seats_used() > 4 * Int(size) {
      @rosters[label].seat_all(@order.rows[start..start + size], edit @seats)
      prove group.is_seated(@seating()) by { unfold Group.is_seated }
      proof rewrite(front, [group], back, [group], @order.rows, was, @seating())
    }

    prove @groups[..i] == front
    proof groups_split(@groups, i)
    proof seated_means(@groups[i], @seating())
    start += @groups[i].size
    i += 1
  }
}

// If the group is too large for one family, the rest of it becomes the next group.
fn RunFinder.found_family(edit self, i: Size, start: Size) {
  proved require are_groups_of(@groups, @order.rows, @seating()), @unused_labels != 0
  proved require i < @groups.size
    and @groups[i].label == loose
    and @groups[i].size > 0
    and start == members(@groups[..i]).size
  claim never panics
  claim terminates
  claim are_groups_of(@groups, @order.rows, @seating())
  claim i < @groups.size and @groups[..i] == (old @groups)[..i] and @groups[i].size > 0

  group = @groups[i]
  spec (front, back, was) = (@groups[..i], @groups[i + 1..], @seating())
  proof seated_means(group, was)
  proof window_is_slice(front, [group], back, @order.rows, was)

  size = if group.size > @sizes.max { u32(@sizes.max * 3 / 4) } else { group.size }
  rest = Group { ..group, size: group.size - size, rows: proof_only(group.rows[size..]) }
  if size < group.size { @groups.insert(i + 1, rest) }

  label: Label = u8(masks.first_set_bit(@unused_labels))
  family = Group { ..group, size, label, rows: proof_only(group.rows[..size]) }
  @unused_labels = masks.clear_first_set_bit(@unused_labels)
  @groups[i] = family
  prove @order.rows[start..start + size] == family.rows and group.rows == family.rows + rest.rows
  set_labels(edit @labels, @order.rows[start..start + size], label)
  @rosters[label].seat_all(@order.rows[start..start + size], edit @seats)

  spec both = if size < group.size { [family] + [rest] } else { [family] }
  proof transform.middle_is_apart([], family.rows, rest.rows)
  prove family.is_seated(@seating()) and rest.is_seated(@seating())
  prove @groups == front + both + back
  prove is_rewrite([group], was, both, @seating())
  proof rewrite(front, [group], back, both, @order.rows, was, @seating())
}

fn RunFinder.disband_families(edit self) {
  proved require are_groups_of(@groups, @order.rows, @seating())
  claim never panics
  claim are_groups_of(@groups, @order.rows, @seating())
  claim every group in @groups { group.label == loose }

  proof holders_are_found(@groups)
  if @unused_labels == family_labels { return }
  @labels.fill(loose)
  for i in 0..@groups.size {
    invariant @groups.size == old @groups.size and cover(@groups, @order.rows, @seating())

    @release(@groups[i].label)
    @groups[i].label = loose
  }
}

// Frees a label and its roster, so that only the families that there are now cost memory.
inline fn RunFinder.release(edit self, label: Label) {
  claim every other in 0..max_labels {
    has_bit(@unused_labels, other)
      == (has_bit(old @unused_labels, other) or (other == label and label != loose))
  }

  if label == loose { return }
  @unused_labels |= u64(1) << Int(label)
  @rosters[label] = Roster.new()
}

// Whether the groups cover the order, each row holds its group's label, and each family has a label
// of its own and a roster that seats its rows in order. A small collection doesn't use its groups.
pub spec fn RunFinder.is_consistent(self) -> Bool {
  @order.rows.size < @sizes.min_grouped()
    or (are_groups_of(@groups, @order.rows, @seating()) and @strays.has_room_for(@order.rows.size))
}
