// Stand-ins for the caller who supplies a stream's bytes.

// A failure of the caller's own.
pub data Unplugged {}

pub data Range { at: Size, size: Size }

// Supplies ranges of a stream, and keeps a tally of them. It panics if one is outside the stream.
pub type Caller {
  stream: [u8],
  pub readonly asked: List<Range> = [],
  pub readonly garbled: Size = 0,  // How many of its answers were.
}

pub fn Caller.new(stream: [u8]) -> Caller { Caller { stream } }

// `flip` is one of the stream's bits. If it's in the range, it's flipped in this answer alone.
pub fn Caller.answer(edit self, at: Size, size: Size, flip: Int? = none) -> List<u8> {
  @asked.push(Range { at, size })
  var bytes = copy @stream[at..at + size]
  if flip is some(bit) and at <= bit / 8 < at + size {
    bytes[bit / 8 - at] ^= u8(1) << (bit % 8)
    @garbled += 1
  }

  bytes
}

pub fn Caller.bytes_asked(self) -> Int { @asked.sum(range => range.size) }

// This counts only the ranges that lie wholly between the two positions.
pub fn Caller.bytes_asked_between(self, low: Int, high: Int) -> Int {
  @asked.filter(range => low <= range.at <= high - range.size).sum(range => range.size)
}

// Says how often each of the stream's bytes was asked for.
pub fn Caller.times_asked(self) -> List<Int> {
  var times = List.filled(@stream.size, 0)
  for Range { at, size } in @asked {
    for edit asked in times[at..at + size] { asked += 1 }
  }

  times
}
