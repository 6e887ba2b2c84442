// Lemmas about which of a roster's seats are filled, and where the leaving ones are.

part of roster

// The places of those who are leaving from the seats before `end`.
spec fn places_before(blocks: [Block], end: Int) -> [Int] {
  opaque
  places_of(filled_before(blocks, end).map(seat => is_leaving(blocks, seat)))
}

proof fn places_step(blocks: [Block], seat: Int) {
  require 0 <= seat
  claim places_before(blocks, seat + 1)
    == places_before(blocks, seat)
      + if is_filled(blocks, seat) and is_leaving(blocks, seat) {
        [filled_before(blocks, seat).size]
      } else {
        []
      }
}

proof fn nobody_leaves(blocks: [Block], from: Int, to: Int) {
  require 0 <= from <= to,
    every seat in from..to { not (is_filled(blocks, seat) and is_leaving(blocks, seat)) }
  claim places_before(blocks, to) == places_before(blocks, from)
  decreases to - from

  if from < to { nobody_leaves(blocks, from, to - 1) }
}

proof fn nobody_sits(blocks: [Block], from: Int, to: Int) {
  require 0 <= from <= to, every seat in from..to { not is_filled(blocks, seat) }
  claim filled_before(blocks, to) == filled_before(blocks, from)
  decreases to - from

  if from < to { nobody_sits(blocks, from, to - 1) }
}

proof fn count_in_word(blocks: [Block], block: Int, word: Int, end: Int) {
  spec base = block_seats * block + 64 * word

  require 0 <= block < blocks.size, 0 <= word < 64, 0 <= end <= 64

  claim filled_before(blocks, base + end).size
    == filled_before(blocks, base).size + bits.ones_below(blocks[block].words[word].filled, end)

  decreases end

  if end > 0 { count_in_word(blocks, block, word, end - 1) }
}

proof fn count_in_block(blocks: [Block], block: Int, end: Int) {
  require 0 <= block < blocks.size, 0 <= end <= 64, blocks[block].is_sound()
  claim filled_before(blocks, block_seats * block + 64 * end).size
    == filled_before(blocks, block_seats * block).size + blocks[block].counts[..end].sum()
  decreases end

  if end > 0 {
    count_in_block(blocks, block, end - 1)
    count_in_word(blocks, block, end - 1, 64)
    bits.ones_are_counted(blocks[block].words[end - 1].filled)
  }
}

proof fn seats_of_word(blocks: [Block], block: Int, word: Int) {
  spec base = block_seats * block + 64 * word

  require 0 <= block < blocks.size, 0 <= word < 64

  claim every seat in base..base + 64 {
    is_filled(blocks, seat) == has_bit(blocks[block].words[word].filled, seat - base)
      and is_leaving(blocks, seat) == has_bit(blocks[block].words[word].leaving, seat - base)
  }
}

proof fn nobody_leaves_words(blocks: [Block], block: Int, from: Int, to: Int) {
  require 0 <= block < blocks.size, 0 <= from <= to <= 64
  require every word in from..to { blocks[block].words[word].leaving == 0 }
  claim places_before(blocks, block_seats * block + 64 * to)
    == places_before(blocks, block_seats * block + 64 * from)

  nobody_leaves(blocks, block_seats * block + 64 * from, block_seats * block + 64 * to)
}

proof fn seats_after_leaving(was: [Block], now: [Block], end: Int) {
  require every seat in 0..end {
    is_filled(now, seat) == (is_filled(was, seat) and not is_leaving(was, seat))
  }

  claim filled_before(now, end) == filled_before(was, end).filter(seat => not is_leaving(was, seat))
}

// Seats that are filled before all the others come first in the list.
proof fn seats_with_front(was: [Block], now: [Block], from: Int, to: Int, end: Int) {
  require 0 <= from <= to, 0 <= end, every seat in 0..to { not is_filled(was, seat) }
  require every seat in 0..end {
    is_filled(now, seat) == (is_filled(was, seat) or from <= seat < to)
  }

  claim filled_before(now, end) == range_list(from, min(to, end)) + filled_before(was, end)
  decreases end

  if end > 0 { seats_with_front(was, now, from, to, end - 1) }
  if end <= to { nobody_sits(was, 0, end) }
}

proof fn seats_with_back(was: [Block], now: [Block], from: Int, to: Int, end: Int) {
  require 0 <= from <= to, 0 <= end, every seat in from..end { not is_filled(was, seat) }
  require every seat in 0..end {
    is_filled(now, seat) == (is_filled(was, seat) or from <= seat < to)
  }

  claim filled_before(now, end) == filled_before(was, end) + range_list(from, min(to, end))
  decreases end

  if end > 0 { seats_with_back(was, now, from, to, end - 1) }
}

// A roster's rows keep their seats while other rows' seats change.
pub proof fn seats_are_kept(rows: [u32], was: [Seat], now: [Seat]) {
  require every row in rows { seat_of(now, row) == seat_of(was, row) }
  claim seats_of(rows, now) == seats_of(rows, was)
}

pub proof fn rows_have_own_seats(roster: Roster, rows: [u32], seats: [Seat]) {
  require roster.filled_seats() == seats_of(rows, seats)
  claim every row in rows { roster.filled_seats().has(seat_of(seats, row)) }
  claim every a in rows {
    every b in rows { a == b or seat_of(seats, a) != seat_of(seats, b) }
  }

  seats_rise(roster.blocks, max_seats)
}

proof fn seats_rise(blocks: [Block], end: Int) {
  spec filled = filled_before(blocks, end)

  claim every seat in filled { seat < end and is_filled(blocks, seat) }
  claim every j in 0..filled.size {
    every i in 0..j { filled[i] < filled[j] }
  }
}
