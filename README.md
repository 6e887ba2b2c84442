# haplopack
Compresses a seed bank's haplotypes with the positional Burrows-Wheeler transform. A *site* is one marker: a list with an allele, `false` or `true`, for each haplotype (a *row*). Each site is written as runs in the current row order, and the rows are then stably partitioned by it, so relatives become neighbors and the runs stay long.

| 100,000 haplotypes, 3,000 sites, one core | Bits for each allele | Pack | Unpack |
|-|-:|-:|-:|
| Bred from eight founders | 0.026 | 0.3 s | 0.2 s |
| Unrelated coin tosses | 1.13 | 1.1 s | 1.7 s |

## Using it
Add the package to your project with `stet add PATH/TO/THIS/FOLDER seeds/haplopack`.

```stet
import seeds/haplopack { Collection, Packer, Unpacker }
import seeds/haplopack/sample { Breeder }

fn main() {
  // A small collection can be packed whole.
  collection = Collection { haplotypes: 3, sites: [[true, false, true], [false, false, true]] }
  Console.print("{haplopack.unpack(haplopack.pack(collection)) == collection}")

  // A large one goes a site at a time. Each piece of the stream could go straight to a file.
  var breeder = Breeder.new(100_000, 1), packer = Packer.new(100_000), stream = List<u8>()
  for _ in 0..100 { stream.append(packer.add(breeder.next_site())) }
  stream.append(packer.finish())

  var unpacker = Unpacker.new(max_haplotypes: 100_000), trues = 0
  for piece in stream.chunks(65_536) {
    unpacker.push(piece)
    while unpacker.next() is some(site) { trues += site.count(allele => allele) }
  }

  unpacker.finish()  // Don't leave this out: it's what refuses a stream that's cut short.
  Console.print("{stream.size} bytes held {trues} true alleles")
}
```

- `add` and `pack` fail with `WrongSiteSize` if a site doesn't have one allele for each haplotype.
- `next`, `finish` and `unpack` fail with a `Refusal`, such as `:truncated` or `:bad_checksum`. `next` gives a site only after its block's checksum has passed, so you get the sites of the blocks before the damage. `unpack` gives everything or nothing.
- `order()`, on a Packer or an Unpacker, is the rows sorted by the sites so far read backwards, with ties in original order.
- A Packer or an Unpacker holds about 8 to 16 bytes for each haplotype, plus what you've pushed and not yet read, however many sites there are.
- A few bytes can stand for billions of alleles. For a stream that you don't trust, set `max_haplotypes`, and on `unpack` also `max_sites`. Checksums catch accidents, and not forgery.

The demo draws what the sorting does, and then times a round trip of the sample collection:

    stet build demo/main.stet -o tmp/demo
    tmp/demo --haplotypes 100000 --sites 3000

The stream is a header and then checksummed blocks (blocks.stet), which hold run lengths as Elias gamma codes (run_code.stet). transform.stet does the sorting.

## What's proved
- A header or a block is accepted exactly when it has all arrived and its checksum is right, a header begins with the format's name, and a block is within the size limit that it's read with. What's handed on is the bytes that were checked.
- No bytes can make the reading of headers, blocks and runs panic, and `unpack` and an Unpacker's `finish` always end.
- Whatever the bytes are, the runs that are accepted for a site cover each row exactly once.
- What `unpack` returns is within the caller's limits, and each of its sites has one allele for each haplotype.
- `add` refuses a site exactly when it's the wrong size, and then changes nothing.

## What's only tested
- That every allele comes back in its original row: on generated collections, and on related and unrelated ones of the size above.
- That the order matches a slow sort (model.tests).
- That a whole stream is refused if it's cut at any byte or has any one bit flipped, and that a lost or repeated block is noticed.
- The written format, against a bit-by-bit version and a stored stream, and the compression.

The indexes in the sorting and in the run writer are checked at run time. The times and the memory were measured by hand.
