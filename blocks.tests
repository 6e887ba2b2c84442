// Returns a stream's header and then each of its blocks.
fn parts(haplotypes: u32, payloads: [List<u8>]) -> List<List<u8>> {
  var writer = Writer.new(haplotypes), found = List<List<u8>>()
  found.push(writer.take_output())
  for payload in payloads {
    writer.put_block(payload)
    found.push(writer.take_output())
  }

  found
}

fn reader_of(bytes: [u8]) -> Reader {
  var reader = Reader.new()
  reader.push(bytes)
  reader
}

test "the layout, worked by hand" {
  header = concat(["HPK1", [u8(2), 1, 0, 0]])
  block: List<u8> = [2, 0, 0, 0, 7, 9]
  expect parts(258, [[7, 9]]) == [
    concat([header, crc.crc32c(0, header).le_bytes()]),
    concat([block, crc.crc32c(0, header + block).le_bytes()]),
  ]
}

test "each part is read as soon as its last byte arrives" (
  haplotypes: u32,
  payloads: List<List<u8>>,
) {
  var reader = Reader.new()
  for i, part in parts(haplotypes, payloads) {
    for at, byte in part {
      reader.push([byte])
      is_whole = at == part.size - 1
      if i == 0 {
        expect reader.read_header() == if is_whole { some(haplotypes) } else { none }
      } else {
        expect reader.read_block(1 << 20) == if is_whole { some(payloads[i - 1]) } else { none }
      }
    }
  }

  expect reader.unread().is_empty()
}

test "a block that's lost, repeated or from another stream fails its checksum, every time" {
  ours = parts(5, [[1], [2], [3]])
  theirs = parts(5, [[9], [2], [3]])
  var reader = reader_of(concat([ours[0], ours[1], each(ours[3], ours[1], theirs[2])]))
  expect reader.read_header() == 5
  expect reader.read_block(1) == [1]
  for _ in 0..2 { expect reader.read_block(1) fails :bad_checksum }
}

test "another format is refused from its first wrong byte" {
  var reader = reader_of(each("X", "HPK2", "##fileformat=VCFv4.2"))
  expect reader.read_header() fails :unknown_format
}

test "a block that's too large is refused before its payload arrives" {
  var reader = reader_of(concat([parts(5, [])[0], [u8(101), 0, 0, 0]]))
  expect reader.read_header() == 5
  expect reader.read_block(101) is none
  expect reader.read_block(100) fails :malformed
}

test "bytes that have been read aren't kept" {
  stream = parts(5, List.filled(100, List.filled(12, u8(1))))
  var reader = reader_of(stream[0])
  expect reader.read_header() == 5
  for block in stream[1..] {
    reader.push(block)
    expect reader.input.size == block.size
    expect reader.read_block(12) is not none
  }
}
