import random

type Step = join_front(u16) | join_back(u16) | leave(u8)

test "the places of the rows that leave match a plain list" (
  first: u8,
  steps: List<Step>,
  seed: Int,
) {
  var rng = random.new(seed), roster = Roster.new(), places = List<u16>()
  var rows = List.filled_by(Int(first) + 1, row => u32(row))
  var seats = List<Seat>.filled(rows.size, 0)
  roster.seat_all(rows, edit seats)
  for step in steps.first_items(8) {
    match step {
      :join_front(count) => {
        rows = new_rows(count, edit seats) + rows
        roster.join_front(rows, count % 3000, edit seats)
      }
      :join_back(count) => {
        rows = rows + new_rows(count, edit seats)
        roster.join_back(rows, count % 3000, edit seats)
      }
      :leave(odds) => {
        is_leaving = rows.map(_ => rng.below(Int(odds) + 1) == 0)
        for place in reverse 0..rows.size {
          if is_leaving[place] { roster.mark_leaving(seats[rows[place]]) }
        }

        roster.remove_leaving(edit places)
        all = List.filled_by(rows.size, place => u16(place))
        expect places == all.filter(place => is_leaving[place])
        rows = all.filter(place => not is_leaving[place]).map(place => rows[place])
      }
    }
  }
}

// Returns up to 3,000 rows, which is enough to overfill one end of a small roster.
fn new_rows(count: u16, edit seats: List<Seat>) -> List<u32> {
  first = seats.size
  seats.grow_by(count % 3000, 0)
  List.filled_by(count % 3000, i => u32(first + i))
}

test "the very first and last seats can be filled" {
  var roster = Roster.new(), seats = List<Seat>.filled(max_seats, 0), places = List<u16>()
  rows = List.filled_by(max_seats, row => u32(row))
  quarter = max_seats / 4
  roster.seat_all(rows[quarter..3 * quarter], edit seats)
  roster.join_front(rows[..3 * quarter], quarter, edit seats)
  roster.join_back(rows, quarter, edit seats)
  roster.mark_leaving(seats[0])
  roster.mark_leaving(seats[max_seats - 1])
  roster.remove_leaving(edit places)
  expect places == [0, 0xffff]
}
