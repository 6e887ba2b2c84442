// The reasons for which a stream is refused.

pub type Refusal = unknown_format | truncated | bad_checksum | malformed | trailing_bytes

Refusal is Shown {
  fn text(self) -> Text {
    match self {
      :unknown_format => "this isn't a stream of packed haplotypes"
      :truncated => "the stream is cut short"
      :bad_checksum => "the stream fails its checksum"
      :malformed => "the stream has a block or a run of an impossible length"
      :trailing_bytes => "there's more data after the end of the stream"
    }
  }
}
