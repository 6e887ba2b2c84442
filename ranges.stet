// Asks a caller for a range of a stream's bytes.

import ./refusal { Refusal }

// `fetch` is the caller's function, which takes a position and a size. It's only ever called here.
pub fn ask_for<E>(at: Size, size: Size, fetch: fn(Size, Size) -> List<u8>? fails E) -> List<u8>
    fails Refusal | E {
  claim if succeeds { result.size == size }

  bytes = fetch(at, size) else fail Refusal.truncated
  if bytes.size != size { fail Refusal.truncated }
  bytes
}
