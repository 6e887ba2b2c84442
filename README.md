# haplopack
Compresses a seed bank's haplotypes with the positional Burrows-Wheeler transform. A *site* is one marker: a list with an allele, `false` or `true`, for each haplotype (a *row*). Each site is written as runs in the current row order, and the rows are then stably partitioned by it, so relatives become neighbors and the runs stay long.

| 100,000 haplotypes, one core with AVX-512 | Sites | Bits for each allele | Pack | Unpack |
|-|-:|-:|-:|-:|
| Bred from eight founders | 40,000 | 0.022 | 1.5 s | 1.1 s |
| Unrelated coin tosses | 3,000 | 1.13 | 1.5 s | 1.9 s |

## Using it
Add the package to your project with `stet add PATH/TO/THIS/FOLDER seeds/haplopack`.

```stet
import seeds/haplopack { Collection, Packer, Unpacker }
import seeds/haplopack/sample { Breeder }

fn main() {
  // A small collection can be packed whole.
  collection = Collection { haplotypes: 3, sites: [[true, false, true], [false, false, true]] }
  Console.print("{haplopack.unpack(haplopack.pack(collection)) == collection}")

  // A large one goes a site at a time. Each piece of the stream could go straight to a file.
  var breeder = Breeder.new(100_000, 1), packer = Packer.new(100_000), stream = List<u8>()
  for _ in 0..100 { stream.append(packer.add(breeder.next_site())) }
  stream.append(packer.finish())

  var unpacker = Unpacker.new(max_haplotypes: 100_000), trues = 0
  for piece in stream.chunks(65_536) {
    unpacker.push(piece)
    while unpacker.next() is some(site) { trues += site.count(allele => allele) }
  }

  unpacker.finish()  // Don't leave this out: it's what refuses a stream that's cut short.
  Console.print("{stream.size} bytes held {trues} true alleles")
}
```

- `add` and `pack` fail with `WrongSiteSize` if a site doesn't have one allele for each haplotype.
- `next`, `finish` and `unpack` fail with a `Refusal`, such as `:truncated` or `:bad_checksum`. `next` gives a site only after its block's checksum has passed, so you get the sites of the blocks before the damage. `unpack` gives everything or nothing.
- `order()`, on a Packer or an Unpacker, is the rows sorted by the sites so far read backwards, with ties in original order.
- For close kin, a Packer's heap peaks at about 15 bytes for each haplotype and an Unpacker's at about 11, however many sites there are. Sites with the most runs possible take about 6 more. An Unpacker also keeps room for the most bytes that you've ever pushed ahead of your reading, so push small pieces and read after each.
- A few bytes can stand for billions of alleles. For a stream that you don't trust, set `max_haplotypes`, and on `unpack` also `max_sites`. Checksums catch accidents, and not forgery.

The demo draws what the sorting does, and then times a round trip of the sample collection:

    stet build demo/main.stet -o tmp/demo
    tmp/demo --haplotypes 100000 --sites 3000

The benchmark gave the times above. Its `--kind` can be `kin`, `tosses`, `rare`, `noisy` or `mixed`:

    stet build bench/load.stet -o tmp/load
    tmp/load --haplotypes 100000 --sites 40000 --kind kin

## How it works
The stream is a header and then checksummed blocks (blocks.stet), which hold run lengths as Elias gamma codes (run_code.stet). decoder.stet reads those, and transform.stet does the sorting, in place.

Reading or writing a site in sorted order would jump about in memory for every row. So each row holds a label that it shares with its close kin, a site is one vector pass over those labels, and only the few rows that differ from their kin are handled singly. run_finder.stet does that for packing, and restorer.stet for unpacking. About half of the remaining time is spent moving the order, which `order()` has to have ready after every site.

## What's proved
These hold for every input, and for the tuned code as it's shipped. meaning.stet says what any bytes mean as a stream, and each end is proved against it. proved.stet has the laws that follow, and proofs/ has the lemmas.

- **Every allele comes back,** at its site and in its original row. That's so for `pack` and `unpack`, and for a Packer and an Unpacker however the stream is cut into pieces, as long as it's within the limits that you set.
- **`order()` is the slow sort** of all the rows by the sites so far read backwards, with ties in original order, at both ends. An Unpacker's is empty until it has given a site.
- **A sound stream that's cut short anywhere is refused** as `:truncated`, and the sites that you got before that are right. One with anything after its end is refused as `:trailing_bytes`.
- **A site only comes from a whole block whose checksum is right,** and only if the header's and every earlier block's are too. A stream that fails a checksum is refused. If any one byte of a sound stream is changed, other than in a block's size, it's refused, and you get just the sites of the blocks before that byte.
- **Nothing in the package can panic,** whatever the bytes or the sites are. That includes the reader's 64 labels never running out. `pack`, `unpack`, `add`, `push`, `next` and both `finish` calls always end. (`stet add` still says that two loops may not, since it doesn't run the proofs.)
- What `unpack` returns is within the caller's limits, and each of its sites has one allele for each haplotype.
- `add` and `pack` refuse a site exactly when it's the wrong size, and `add` then changes nothing.
- A site's code takes at most 1.5 bits for each allele and 1.5 more, rounded up to a whole byte.

The proofs stop here:
- They don't cover running out of memory, or how long a call takes. A forged stream can ask for gigabytes unless you set the limits.
- A checksum has 32 bits, so damage to several bytes, or to a block's size, passes about one time in four billion. `next` can then give wrong sites, even if the stream is refused further on. A forger can always make it pass.
- Only `finish` and `unpack` refuse a stream that's cut short, and nothing makes you call `finish`.
- They take the compiler on trust, with its vector code, and the claims of Stet's own libraries, such as the checksum's.

## What's only tested
- That a flipped bit in a block's size is refused, barring that chance, and that a lost or repeated block is noticed.
- That the format is the one that stored streams have: against a bit-by-bit version, a stored stream and the checksums of full-size streams. The proofs would allow a change that was made to both ends and to meaning.stet.
- That working memory doesn't grow with the sites. test/memory.stet runs each end under a limit on its heap, for up to 300,000 sites, of close kin, of unrelated plants and of plants whose kinship keeps shifting. The limit counts room that's reserved, and is 18 bytes a haplotype for a Packer and 13 for an Unpacker, plus 48 KB. That's for those collections, and isn't a bound for all.
- The compression, and that 3,000 sites of 100,000 close kin pack and unpack within five seconds each (test/full_size.stet).
- That the sample collection is of close kin, and that a seed decides it.

The round trip and the order are also tested against plain versions (model.tests), on both sides of the 4,096 haplotypes at which the tuned paths begin, and on forged streams of that size. The times in the table, and the memory figures under "Using it", were measured by hand.
