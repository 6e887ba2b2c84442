data Indexed { stream: List<u8>, root: Entry }

fn leaf(number: Int) -> List<u8> { concat([[Kind.sites.byte], u32(number).le_bytes()]) }

// Each leaf holds its own number, and has a third of that as its landmark.
fn indexed(leaves: Size) -> Indexed {
  var writer = blocks.Writer.new(0, has_landmarks: true), tree = Tree.new()
  for i in 0..leaves {
    tree.add(put_block(edit writer, :sites, leaf(i)[1..], u64(i / 3)), edit writer)
  }

  root = tree.close(u64(max(leaves - 1, 0) / 3), edit writer)
  Indexed { stream: writer.take_output(), root }
}

fn walk_from(root: Entry, landmark: u64, stream_size: Size, max_payload: Size) -> Walk {
  var walk = Walk.new(root, stream_size, max_payload)
  walk.start(landmark)
  walk
}

fn Walk.next_in(edit self, stream: [u8]) -> List<u8> { @next((at, size) => stream[at..at + size]) }

test "a walk gives every leaf from its landmark on, whichever levels are full" {
  leaves = each(0, 1, 15, 16, 17, 255, 256, 257, 273, 4096, 4100)
  Indexed { stream, root } = indexed(leaves)
  landmark = each(0, 5, leaves / 6, leaves / 3)
  var walk = walk_from(root, u64(landmark), stream.size, 4096)
  for i in 3 * landmark..leaves { expect walk.next_in(stream) == leaf(i) }
  expect walk.next_in(stream) fails :malformed
}

test "a walk can turn at any leaf, and give each one back to a landmark" {
  leaves = each(1, 15, 16, 17, 255, 256, 257, 273)
  Indexed { stream, root } = indexed(leaves)
  var walk = walk_from(root, 0, stream.size, 4096)
  for turn in 0..leaves {
    _ = walk.next_in(stream)
    for landmark in [0, turn / 6, turn / 3] {
      var back = copy walk
      back.turn(u64(landmark))
      for i in reverse 3 * landmark..turn + 1 { expect back.next_in(stream) == leaf(i) }
      expect back.has_ended()
    }
  }
}

test "a leaf is found by reading one block at each level" {
  Indexed { stream, root } = indexed(4096)
  var walk = walk_from(root, each(0, 700, 1365), stream.size, 4096), reads = 0
  _ = walk.next((at, size) => {
    reads += 1
    stream[at..at + size]
  })

  expect reads == 4
}

test "a sound block that another stream has in the same place is refused, every time" {
  Indexed { stream, root } = indexed(1)
  var other = blocks.Writer.new(0, has_landmarks: true)
  other.put_block(leaf(7))
  mixed = other.output + stream[other.output.size..]
  var walk = walk_from(root, 0, stream.size, 4096)
  for _ in 0..2 { expect walk.next_in(mixed) fails :bad_checksum }
  expect walk.next_in(stream) == leaf(0)
}

test "an entry that's outside the stream, or of an impossible size, isn't asked for" {
  (at, size) = each((u64(91), 10), (u64.max_value(), 10), (0, 8), (0, 59))
  var walk = walk_from(Entry { landmark: 0, at, size: u32(size), digest: 0 }, 0, 100, 50)
  expect walk.next_in([]) fails :malformed
}

test "a forged index that lists each block many times is refused, however deep it is" {
  var writer = blocks.Writer.new(0, has_landmarks: true)
  var root = put_block(edit writer, :index, [], 0)
  for _ in 0..each(20, 100) {
    var entries = List<u8>()
    for _ in 0..max_children { root.write(edit entries) }
    root = put_block(edit writer, :index, entries, 0)
  }

  var walk = walk_from(root, 0, writer.output.size, 4096)
  expect walk.next_in(writer.output) fails :malformed
  expect walk.pending.size <= max_pending
}
