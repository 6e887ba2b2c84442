// Says where rows are within a stretch of the order, while rows leave it and others join its ends.
//
// Each row is given a *seat*, and the seats are in the same order as the rows. A row that leaves
// empties its seat and moves nobody else, so a row's place is the number of filled seats before its
// own.

import masks { Lane64 }
import ./proofs/bits
import ./transform

part proofs/roster

pub type Seat = u16

const max_seats = 1 << 16

// At least half of a new roster's seats are left for rows that join.
pub const max_rows = max_seats / 2

const block_seats = 64 * 64

// A bit for each of 64 seats.
type Word { filled: u64 = 0, leaving: u64 = 0 }

// The mask and the counts let `remove_leaving` skip the words that nobody is leaving.
type Block {
  words_leaving: u64 = 0,
  counts: [u8; 64] = [0; 64],  // How many of each word's seats are filled.
  words: [Word; 64] = [Word {}; 64],
}

pub type Roster {
  blocks: List<Block> = [],
  first: Size = 0,  // The seats outside first..end have never been filled.
  end: Size = 0,
}
  claim @first <= @end <= block_seats * @blocks.size <= max_seats
  claim every block in @blocks { block.is_sound() }
  claim every seat in 0..max_seats { not is_filled(@blocks, seat) or @first <= seat < @end }

pub fn Roster.new() -> Roster { Roster {} }

// Forgets who was seated, and seats these rows.
pub fn Roster.seat_all(edit self, rows: [u32], edit seats: [Seat]) {
  require rows.size <= max_rows
  proved require are_rows_of(rows, seats)
  claim never panics
  claim @holds(rows, seats), changes_only(rows, old seats, seats)

  // Reusing the list would keep the room of the most rows that it had ever seated.
  @blocks = List.filled(min(4 * rows.size, max_seats).ceil_div(block_seats), Block {})
  @first = (block_seats * @blocks.size - rows.size) / 2
  @end = @first + rows.size
  spec empty = @blocks
  @fill(@first, rows, edit seats)
  proof nobody_sits(empty, 0, max_seats)
  proof seats_with_front(empty, @blocks, @first, @end, max_seats)
}

// Seats the first `count` of the rows, which have joined the others at the front. If there's no
// room, all the rows get new seats.
pub fn Roster.join_front(edit self, rows: [u32], count: Size, edit seats: [Seat]) {
  proved require count <= rows.size <= max_rows,
    are_rows_of(rows, seats),
    @holds(rows[count..], seats)
  claim never panics
  claim @holds(rows, seats), changes_only(rows, old seats, seats)

  if count > @first { return @seat_all(rows, edit seats) }
  @first -= count
  @fill(@first, rows[..count], edit seats)
  proof seats_with_front(old @blocks, @blocks, @first, old @first, max_seats)
  proof seats_are_kept(rows[count..], old seats, seats)
}

// Like `join_front`, for the last `count` of the rows.
pub fn Roster.join_back(edit self, rows: [u32], count: Size, edit seats: [Seat]) {
  spec stayed = rows.size - count

  proved require count <= rows.size <= max_rows,
    are_rows_of(rows, seats),
    @holds(rows[..stayed], seats)
  claim never panics
  claim @holds(rows, seats), changes_only(rows, old seats, seats)

  if @end + count > block_seats * @blocks.size { return @seat_all(rows, edit seats) }
  @end += count
  @fill(@end - count, rows[rows.size - count..], edit seats)
  proof seats_with_back(old @blocks, @blocks, old @end, @end, max_seats)
  proof seats_are_kept(rows[..stayed], old seats, seats)
}

// This counts the seats that have been emptied too.
pub fn Roster.seats_used(self) -> Int { @end - @first }

pub inline fn Roster.mark_leaving(edit self, seat: Seat) {
  proved require @filled_seats().has(seat)
  claim never panics
  claim @filled_seats() == (old self).filled_seats()
  claim every other in 0..max_seats {
    @is_leaving(other) == ((old self).is_leaving(other) or other == seat)
  }

  proof seats_rise(@blocks, max_seats)
  @blocks[seat / block_seats].mark_leaving(seat / 64 % 64, seat % 64)
}

inline fn Block.mark_leaving(edit self, word: Lane64, bit: Lane64) {
  proved require @is_sound(), has_bit(@words[word].filled, bit)
  claim @is_sound()
  claim every at in 0..64 { @words[at].filled == (old @words)[at].filled }
  claim every at in 0..64 { at == word or @words[at].leaving == (old @words)[at].leaving }
  claim every k in 0..64 {
    has_bit(@words[word].leaving, k) == (has_bit((old @words)[word].leaving, k) or k == bit)
  }

  @words_leaving |= u64(1) << word
  @words[word].leaving |= u64(1) << bit
}

// Empties the seats that are marked, and replaces `places` with where their rows were, in order.
pub simd fn Roster.remove_leaving(edit self, edit places: List<u16>) {
  spec was = old @blocks

  claim never panics
  claim terminates
  claim places == places_of((old self).filled_seats().map(seat => (old self).is_leaving(seat)))
  claim @filled_seats() == (old self).filled_seats().filter(seat => not (old self).is_leaving(seat))
  claim @is_settled()

  places.clear()
  var before_block = 0
  (first, end) = (@first / block_seats, @end.ceil_div(block_seats))
  proof nobody_sits(was, 0, block_seats * first)
  prove places_before(was, block_seats * first).is_empty() by { unfold places_before }
  for at in first..end {
    invariant @blocks.size == was.size
    invariant before_block == filled_before(was, block_seats * at).size
    invariant places == places_before(was, block_seats * at)
    invariant every i in 0..was.size {
      if first <= i < at { @blocks[i].is_left_of(was[i]) } else { identical(@blocks[i], was[i]) }
    }

    before_block += @blocks[at].remove_leaving(
      before_block,
      edit places,
      proof_only(was),
      proof_only(at),
    )
  }

  prove every seat in 0..max_seats {
    is_filled(@blocks, seat) == (is_filled(was, seat) and not is_leaving(was, seat))
      and not is_leaving(@blocks, seat)
  }

  proof nobody_leaves(was, block_seats * end, max_seats)
  proof seats_after_leaving(was, @blocks, max_seats)
  proof unfold places_before
}

// Does that for one block, which is `blocks[index]`. Returns how many of its seats were filled.
inline fn Block.remove_leaving(
  edit self,
  before_block: Int,
  edit places: List<u16>,
  blocks: ProofOnly<List<Block>>,
  index: ProofOnly<Int>,
) -> Int {
  spec base = block_seats * index

  proved require 0 <= index < blocks.size <= max_seats / block_seats
    and identical(self, blocks[index])
  proved require @is_sound(),
    before_block == filled_before(blocks, base).size,
    places == places_before(blocks, base)
  claim never panics
  claim terminates
  claim @is_left_of(old self), places == places_before(blocks, base + block_seats)
  claim before_block + result == filled_before(blocks, base + block_seats).size

  counts = copy @counts
  var words = replace(edit @words_leaving, 0)
  spec var from = 0
  while words != 0 {
    invariant 0 <= from <= 64 and places == places_before(blocks, base + 64 * from)
    invariant every k in 0..64 {
      has_bit(words, k) == (k >= from and (old @words)[k].leaving != 0)
    }

    invariant every k in 0..64 { @counts[k] == @words[k].filled.count_ones() }
    invariant every k in 0..from { @words[k].is_left_of((old @words)[k]) }
    invariant every k in from..64 { @words[k] == (old @words)[k] }
    decreases 64 - from

    at = masks.first_set_bit(words)
    words = masks.clear_first_set_bit(words)
    proof nobody_leaves_words(blocks, index, from, at)
    proof count_in_block(blocks, index, at)
    before_word = before_block + sum_before(counts, u8(at))
    Word { filled, leaving } = copy @words[at]
    prove leaving & ~filled == 0
    proof bits.xor_clears(filled, leaving)
    @words[at] = Word { filled: filled ^ leaving }
    @counts[at] = u8((filled ^ leaving).count_ones())
    list_places(filled, leaving, before_word, edit places, blocks, index, proof_only(at))
    spec from = at + 1
  }

  proof nobody_leaves_words(blocks, index, from, 64)
  proof count_in_block(blocks, index, 64)
  sum_before(counts, 64)
}

// Adds the places of those who are leaving one word, which is `blocks[index].words[at]`.
inline fn list_places(
  filled: u64,
  leaving: u64,
  before_word: Int,
  edit places: List<u16>,
  blocks: ProofOnly<List<Block>>,
  index: ProofOnly<Int>,
  at: ProofOnly<Int>,
) {
  spec base = block_seats * index + 64 * at

  proved require 0 <= index < blocks.size <= max_seats / block_seats
    and 0 <= at < 64
    and blocks[index].words[at] == Word { filled, leaving }
  proved require leaving & ~filled == 0,
    before_word == filled_before(blocks, base).size,
    places == places_before(blocks, base)
  claim never panics
  claim terminates
  claim places == places_before(blocks, base + 64)

  var left = leaving
  spec var from = 0
  while left != 0 {
    invariant 0 <= from <= 64 and places == places_before(blocks, base + from)
    invariant every k in 0..64 { has_bit(left, k) == (k >= from and has_bit(leaving, k)) }
    decreases 64 - from

    spec bit = masks.first_set_bit(left)
    proof {
      prove has_bit(filled, bit)
      nobody_leaves(blocks, base + from, base + bit)
      places_step(blocks, base + bit)
      count_in_word(blocks, index, at, bit)
      bits.ones_below_first(filled, left)
    }

    places.push(u16(before_word + (filled & (left - 1) & ~left).count_ones()))
    left = masks.clear_first_set_bit(left)
    spec from = bit + 1
  }

  proof nobody_leaves(blocks, base + from, base + 64)
}

inline fn sum_before(counts: [u8; 64], end: u8) -> Int {
  proved require end <= 64
  claim result == counts[..end].sum()

  var wanted = [u8(0); 64], sum = 0
  for k in 0..64 {
    wanted[k] = if u8(k) < end { counts[k] } else { 0 }
  }

  for k in 0..64 {
    invariant sum == counts[..min(k, end)].sum()

    sum += wanted[k]
  }

  sum
}

fn Roster.fill(edit self, first_seat: Size, rows: [u32], edit seats: [Seat]) {
  require first_seat + rows.size <= max_seats
  proved require @first <= first_seat, first_seat + rows.size <= @end, are_rows_of(rows, seats)
  proved require every seat in first_seat..first_seat + rows.size { not is_filled(@blocks, seat) }
  claim never panics
  claim terminates
  claim seats_of(rows, seats) == range_list(first_seat, first_seat + rows.size)
  claim changes_only(rows, old seats, seats)
  claim every seat in 0..max_seats {
    is_filled(@blocks, seat)
        == (is_filled(old @blocks, seat) or first_seat <= seat < first_seat + rows.size)
      and is_leaving(@blocks, seat) == is_leaving(old @blocks, seat)
  }

  for i, row in rows {
    // Seats are seldom touched, so they've often left the cache.
    if i + 16 < rows.size { seats.prefetch(rows[i + 16]) }
    seats[row] = u16(first_seat + i)
  }

  end = first_seat + rows.size
  var seat: Size = first_seat
  while seat < end {
    invariant first_seat <= seat <= end and @blocks.size == old @blocks.size
    invariant every block in @blocks { block.is_sound() }
    invariant every other in 0..max_seats {
      is_filled(@blocks, other) == (is_filled(old @blocks, other) or first_seat <= other < seat)
        and is_leaving(@blocks, other) == is_leaving(old @blocks, other)
    }

    count = min(64 - seat % 64, end - seat)
    proof seats_of_word(@blocks, seat / block_seats, seat / 64 % 64)
    prove every k in seat % 64..seat % 64 + count { not is_filled(@blocks, seat - seat % 64 + k) }
    @blocks[seat / block_seats].fill(seat / 64 % 64, seat % 64, count)
    seat += count
  }
}

inline fn Block.fill(edit self, word: Lane64, from: Lane64, count: Int) {
  spec was = (old @words)[word].filled

  proved require @is_sound(),
    0 < count <= 64 - from,
    every k in from..from + count { not has_bit(was, k) }
  claim never panics
  claim @is_sound()
  claim every at in 0..64 { @words[at].leaving == (old @words)[at].leaving }
  claim every at in 0..64 { at == word or @words[at].filled == (old @words)[at].filled }
  claim every k in 0..64 {
    has_bit(@words[word].filled, k) == (has_bit(was, k) or from <= k < from + count)
  }

  @words[word].filled |= (u64.max_value() >> (64 - count)) << from
  proof bits.stretch_adds_ones(was, @words[word].filled, from, from + count)
  proof bits.or_keeps_subset(@words[word].leaving, was, (u64.max_value() >> (64 - count)) << from)
  @counts[word] += u8(count)
}

// Whether these rows are the ones that are seated, in this order, and none is marked as leaving.
pub spec fn Roster.holds(self, rows: [u32], seats: [Seat]) -> Bool {
  @filled_seats() == seats_of(rows, seats) and @is_settled()
}

// The seats that are filled, including those that are marked as leaving.
pub spec fn Roster.filled_seats(self) -> [Int] { filled_before(@blocks, max_seats) }

pub spec fn Roster.is_leaving(self, seat: Int) -> Bool { is_leaving(@blocks, seat) }

pub spec fn Roster.is_settled(self) -> Bool {
  every seat in 0..max_seats { not @is_leaving(seat) }
}

pub spec fn seats_of(rows: [u32], seats: [Seat]) -> [Int] { rows.map(row => seat_of(seats, row)) }

pub spec fn seat_of(seats: [Seat], row: Int) -> Int {
  if 0 <= row < seats.size { seats[row] } else { 0 }
}

// Whether these rows are all different, and each has room for a seat.
pub spec fn are_rows_of(rows: [u32], seats: [Seat]) -> Bool {
  seats.size < 1 << 32 and rows.all(row => row < seats.size) and rows.all_distinct(row => row)
}

pub spec fn changes_only(rows: [u32], was: [Seat], now: [Seat]) -> Bool {
  now.size == was.size
    and every row in 0..was.size { now[row] == was[row] or rows.has(u32.wrap(row)) }
}

// The positions of the marks that are true, in order.
pub spec fn places_of(marks: [Bool]) -> [Int] {
  claim result.size == marks.count(mark => mark)
  claim every place in result { 0 <= place < marks.size and marks[place] }
  claim every j in 0..result.size {
    every i in 0..j { result[i] < result[j] }
  }

  claim every place in 0..marks.size { not marks[place] or result.has(place) }

  is_marked = marks.last() else return []
  places_of(marks[..marks.size - 1]) + if is_marked { [marks.size - 1] } else { [] }
}

spec fn filled_before(blocks: [Block], end: Int) -> [Int] {
  claim result.size <= max(end, 0)

  if end <= 0 { return [] }
  filled_before(blocks, end - 1) + if is_filled(blocks, end - 1) { [end - 1] } else { [] }
}

spec fn is_filled(blocks: [Block], seat: Int) -> Bool {
  0 <= seat < block_seats * blocks.size
    and has_bit(blocks[seat / block_seats].words[seat / 64 % 64].filled, seat % 64)
}

spec fn is_leaving(blocks: [Block], seat: Int) -> Bool {
  0 <= seat < block_seats * blocks.size
    and has_bit(blocks[seat / block_seats].words[seat / 64 % 64].leaving, seat % 64)
}

// Whether its mask and its counts agree with its words, and only filled seats are being left.
spec fn Block.is_sound(self) -> Bool {
  every at in 0..64 {
    @counts[at] == @words[at].filled.count_ones()
      and has_bit(@words_leaving, at) == (@words[at].leaving != 0)
      and @words[at].leaving & ~@words[at].filled == 0
  }
}

// Whether this is what's left of a block, once those who were leaving have gone.
spec fn Block.is_left_of(self, was: Block) -> Bool {
  @is_sound() and every at in 0..64 { @words[at].is_left_of(was.words[at]) }
}

spec fn Word.is_left_of(self, was: Word) -> Bool {
  @filled == was.filled & ~was.leaving and @leaving == 0
}
