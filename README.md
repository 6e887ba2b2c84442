# haplopack
Compresses a seed bank's haplotypes with the positional Burrows-Wheeler transform. A *site* is one marker: a list with an allele, `false` or `true`, for each haplotype (a *row*). Each site is written as runs in the current row order, and the rows are then stably partitioned by it, so relatives become neighbors and the runs stay long.

| 100,000 haplotypes, one core with AVX-512 | Sites | Bits for each allele | Pack | Unpack |
|-|-:|-:|-:|-:|
| Bred from eight founders | 40,000 | 0.022 | 1.5 s | 1.1 s |
| Unrelated coin tosses | 3,000 | 1.13 | 1.5 s | 1.9 s |

## Using it
Add the package to your project with `stet add PATH/TO/THIS/FOLDER seeds/haplopack`.

```stet
import seeds/haplopack { Collection, Packer, Unpacker }
import seeds/haplopack/sample { Breeder }

fn main() {
  // A small collection can be packed whole.
  collection = Collection { haplotypes: 3, sites: [[true, false, true], [false, false, true]] }
  Console.print("{haplopack.unpack(haplopack.pack(collection)) == collection}")

  // A large one goes a site at a time. Each piece of the stream could go straight to a file.
  var breeder = Breeder.new(100_000, 1), packer = Packer.new(100_000), stream = List<u8>()
  for _ in 0..100 { stream.append(packer.add(breeder.next_site())) }
  stream.append(packer.finish())

  var unpacker = Unpacker.new(max_haplotypes: 100_000), trues = 0
  for piece in stream.chunks(65_536) {
    unpacker.push(piece)
    while unpacker.next() is some(site) { trues += site.count(allele => allele) }
  }

  unpacker.finish()  // Don't leave this out: it's what refuses a stream that's cut short.
  Console.print("{stream.size} bytes held {trues} true alleles")
}
```

- `add` and `pack` fail with `WrongSiteSize` if a site doesn't have one allele for each haplotype.
- `next`, `finish` and `unpack` fail with a `Refusal`, such as `:truncated` or `:bad_checksum`. `next` gives a site only after its block's checksum has passed, so you get the sites of the blocks before the damage. `unpack` gives everything or nothing.
- `order()`, on a Packer or an Unpacker, is the rows sorted by the sites so far read backwards, with ties in original order.
- For close kin, a Packer holds about 12 bytes for each haplotype and an Unpacker about 7, plus what you've pushed and not yet read, however many sites there are. Unrelated data takes up to 8 more.
- A few bytes can stand for billions of alleles. For a stream that you don't trust, set `max_haplotypes`, and on `unpack` also `max_sites`. Checksums catch accidents, and not forgery.

The demo draws what the sorting does, and then times a round trip of the sample collection:

    stet build demo/main.stet -o tmp/demo
    tmp/demo --haplotypes 100000 --sites 3000

The benchmark gave the times above. Its `--kind` can be `kin`, `tosses`, `rare`, `noisy` or `mixed`:

    stet build bench/load.stet -o tmp/load
    tmp/load --haplotypes 100000 --sites 40000 --kind kin

## How it works
The stream is a header and then checksummed blocks (blocks.stet), which hold run lengths as Elias gamma codes (run_code.stet). transform.stet does the sorting, in place.

Reading or writing a site in sorted order would jump about in memory for every row. So each row holds a label that it shares with its close kin, a site is one vector pass over those labels, and only the few rows that differ from their kin are handled singly. run_finder.stet does that for packing, and restorer.stet for unpacking. About half of the remaining time is spent moving the order, which `order()` has to have ready after every site.

## What's proved
- A header or a block is accepted exactly when it has all arrived and its checksum is right, a header begins with the format's name, and a block is within the size limit that it's read with. What's handed on is the bytes that were checked.
- No bytes can make the reading of headers, blocks and runs panic, and `unpack` and an Unpacker's `finish` always end.
- Whatever the bytes are, the runs that are accepted for a site cover each row exactly once.
- What `unpack` returns is within the caller's limits, and each of its sites has one allele for each haplotype.
- `add` refuses a site exactly when it's the wrong size, and then changes nothing.

## What's only tested
- That every allele comes back in its original row: on generated collections, and on related and unrelated ones of the size above.
- That the order matches a slow sort, and the runs those of a plain reading of each row (model.tests).
- That a whole stream is refused if it's cut at any byte or has any one bit flipped, and that a lost or repeated block is noticed.
- The written format, against a bit-by-bit version, a stored stream and the checksums of full-size streams, and the compression.

The indexes in the sorting, in finding runs, in restoring sites and in the run writer are checked at run time. The times and the memory were measured by hand.
