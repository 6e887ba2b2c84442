import ./callers { Unplugged }

data Written { stream: List<u8>, start: Checkpoint, end: Checkpoint }

// Blocks differ in size, and some are larger than a piece that's asked for.
fn payload_of(number: Size) -> List<u8> { List.filled(1 + number * 997 % 6000, u8.wrap(number)) }

fn written(payloads: [List<u8>]) -> Written {
  var writer = blocks.Writer.new(0)
  start = Checkpoint { at: writer.output.size, checksum: writer.checksum }
  for payload in payloads { writer.put_block(payload) }
  end = Checkpoint { at: writer.output.size, checksum: writer.checksum }
  Written { stream: writer.take_output(), start, end }
}

fn trail_between(start: Checkpoint, end: Checkpoint) -> Trail {
  var trail = Trail.new(start, 6000)
  trail.extend_to(end)
  trail
}

fn Trail.next_in(edit self, stream: [u8]) -> List<u8> { @next((at, size) => stream[at..at + size]) }

test "a trail gives every block in reverse, with few checkpoints and about n log n reads" {
  count = each(1, 2, 3, 7, 8, 9, 1000)
  Written { stream, start, end } = written(List.filled_by(count, i => payload_of(i)))
  halvings = u64(count).bit_width()
  var trail = trail_between(start, end), reads = 0
  for i in reverse 0..count {
    payload = trail.next((at, size) => {
      reads += 1
      stream[at..at + size]
    })

    expect payload == payload_of(i) and trail.checkpoints.size <= halvings + 1
  }

  expect reads <= count * (halvings + 1)
  expect trail.next_in(stream) fails :malformed
}

test "a trail gets there even if the caller only ever supplies one range to a call" {
  payloads = List.filled_by(20, i => payload_of(i))
  Written { stream, start, end } = written(payloads)
  var trail = trail_between(start, end), given = List<List<u8>>(), calls = 0
  while given.size < payloads.size and calls < 200 {
    calls += 1
    var has_supplied = false
    payload = trail.next((at, size) => {
      if replace(edit has_supplied, true) { fail Unplugged {} }
      stream[at..at + size]
    }) catch Unplugged(_) {
      continue
    }

    given.push(payload)
  }

  expect given == payloads.reversed()
}

test "a sound stream that isn't the one that was read forwards is refused, every time" {
  Written { start, end, .. } = written([[1, 1], [2, 2], [3, 3]])
  (second, refusal): (List<u8>, Refusal) =
    each(([9, 9], :bad_checksum), (List.filled(12, 2), :bad_checksum), ([2, 2, 2], :malformed))
  other = written([[1, 1], second, [3, 3]]).stream
  var trail = trail_between(start, end)
  for _ in 0..2 {
    expect trail.next_in(other) fails Refusal(reason) and reason == refusal
  }
}
