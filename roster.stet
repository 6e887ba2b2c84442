// Says where rows are within a stretch of the order, while rows leave it and others join its ends.
//
// Each row is given a *seat*, and the seats are in the same order as the rows. A row that leaves
// empties its seat and moves nobody else, so a row's place is the number of filled seats before its
// own.

import masks

pub type Seat = u16

const max_seats = 1 << 16

// At least half of a new roster's seats are left for rows that join.
pub const max_rows = max_seats / 2

const block_seats = 64 * 64

// A bit for each of 64 seats.
type Word { filled: u64 = 0, leaving: u64 = 0 }

// The mask and the counts let `remove_leaving` skip the words that nobody is leaving.
type Block {
  words_leaving: u64 = 0,
  counts: [u8; 64] = [0; 64],  // How many of each word's seats are filled.
  words: [Word; 64] = [Word {}; 64],
}

pub type Roster {
  blocks: List<Block> = [],
  first: Size = 0,  // The seats outside first..end have never been filled.
  end: Size = 0,
}

pub fn Roster.new() -> Roster { Roster {} }

// Forgets who was seated, and seats these rows.
pub fn Roster.seat_all(edit self, rows: [u32], edit seats: [Seat]) {
  require rows.size <= max_rows

  @blocks.clear()
  @blocks.grow_to(min(4 * rows.size, max_seats).ceil_div(block_seats), Block {})
  @first = (block_seats * @blocks.size - rows.size) / 2
  @end = @first + rows.size
  @fill(@first, rows, edit seats)
}

// Seats the first `count` of the rows, which have joined the others at the front. If there's no
// room, all the rows get new seats.
pub fn Roster.join_front(edit self, rows: [u32], count: Size, edit seats: [Seat]) {
  if count > @first { return @seat_all(rows, edit seats) }
  @first -= count
  @fill(@first, rows[..count], edit seats)
}

// Like `join_front`, for the last `count` of the rows.
pub fn Roster.join_back(edit self, rows: [u32], count: Size, edit seats: [Seat]) {
  if @end + count > block_seats * @blocks.size { return @seat_all(rows, edit seats) }
  @fill(@end, rows[rows.size - count..], edit seats)
  @end += count
}

// This counts the seats that have been emptied too.
pub fn Roster.seats_used(self) -> Int { @end - @first }

pub inline fn Roster.mark_leaving(edit self, seat: Seat) {
  edit block = @blocks[seat / block_seats]
  word = Int(seat / 64 % 64)
  block.words_leaving |= u64(1) << word
  block.words[word].leaving |= u64(1) << Int(seat % 64)
}

// Empties the seats that are marked, and replaces `places` with where their rows were, in order.
pub simd fn Roster.remove_leaving(edit self, edit places: List<u16>) {
  places.clear()
  var before_block = 0
  for edit block in @blocks[@first / block_seats..@end.ceil_div(block_seats)] {
    counts = copy block.counts
    var words = replace(edit block.words_leaving, 0)
    while words != 0 {
      at = masks.first_set_bit(words)
      words = masks.clear_first_set_bit(words)
      before_word = before_block + sum_before(counts, u8(at))
      filled = block.words[at].filled
      var leaving = block.words[at].leaving
      block.words[at] = Word { filled: filled ^ leaving }
      block.counts[at] = u8((filled ^ leaving).count_ones())
      while leaving != 0 {
        places.push(u16(before_word + (filled & (leaving - 1) & ~leaving).count_ones()))
        leaving = masks.clear_first_set_bit(leaving)
      }
    }

    before_block += sum_before(counts, 64)
  }
}

inline fn sum_before(counts: [u8; 64], end: u8) -> Int {
  var wanted = [u8(0); 64], sum = 0
  for k in 0..64 {
    wanted[k] = if u8(k) < end { counts[k] } else { 0 }
  }

  for k in 0..64 { sum += wanted[k] }
  sum
}

fn Roster.fill(edit self, first_seat: Size, rows: [u32], edit seats: [Seat]) {
  require first_seat + rows.size <= max_seats

  for i, row in rows {
    // Seats are seldom touched, so they've often left the cache.
    if i + 16 < rows.size { seats.prefetch(rows[i + 16]) }
    seats[row] = u16(first_seat + i)
  }

  end = first_seat + rows.size
  var seat: Size = first_seat
  while seat < end {
    count = min(64 - seat % 64, end - seat)
    edit block = @blocks[seat / block_seats]
    block.words[seat / 64 % 64].filled |= (u64.max_value() >> (64 - count)) << (seat % 64)
    block.counts[seat / 64 % 64] += u8(count)
    seat += count
  }
}

// The seats that are filled, and not marked as leaving.
pub spec fn Roster.filled_seats(self) -> [Int] {
  range_list(@first, min(@end, block_seats * @blocks.size)).filter(seat => {
    word = @blocks[seat / block_seats].words[seat / 64 % 64]
    ((word.filled & ~word.leaving) >> (seat % 64)) & 1 == 1
  })
}
