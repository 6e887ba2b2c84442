// The reasons for which a stream is refused.

pub type Refusal =
  | unknown_format
  | truncated
  | bad_checksum
  | malformed
  | trailing_bytes
  | too_many_haplotypes(Size)  // This and the next hold the limit.
  | too_many_sites(Size)

Refusal is Shown {
  fn text(self) -> Text {
    match self {
      :unknown_format => "this isn't a stream of packed haplotypes"
      :truncated => "the stream is cut short"
      :bad_checksum => "the stream fails its checksum"
      :malformed => "the stream has a block or a run of an impossible length"
      :trailing_bytes => "there's more data after the end of the stream"
      :too_many_haplotypes(limit) => "the stream has more haplotypes than max_haplotypes, {limit}"
      :too_many_sites(limit) => "the stream has more sites than max_sites, {limit}"
    }
  }
}
