// Feeds a blocks.Reader with a stream that has no landmarks, by asking the caller for each piece.

import ./blocks { full_block_size }
import ./ranges
import ./refusal { Refusal }

pub data Feed { at: Size }  // That's where the next piece starts.

// Pushes one piece of the bytes before `end`. Returns false if there are none left.
pub fn Feed.push_piece<E>(
  edit self,
  edit reader: blocks.Reader,
  end: Size,
  fetch: fn(Size, Size) -> List<u8>? fails E,
) -> Bool fails Refusal | E {
  claim if succeeds and result { old @at < @at <= end }

  if @at >= end { return false }
  size = min(end - @at, full_block_size)
  reader.push(ranges.ask_for(@at, size, fetch))
  @at += size
  true
}

// The bytes that led to a refusal may only have been garbled. So this takes back those that no
// checksum has passed, to be asked for again, and returns the refusal for its caller to fail with.
pub fn Feed.refuse(edit self, edit reader: blocks.Reader, refusal: Refusal) -> Refusal {
  proved require reader.unread().size <= @at

  @at -= reader.unread().size
  reader.drop_unread()
  refusal
}
