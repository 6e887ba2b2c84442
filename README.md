# haplopack
Compresses a seed bank's haplotypes with the positional Burrows-Wheeler transform. A *site* is one marker: a list with an allele, `false` or `true`, for each haplotype (a *row*). Each site is written as runs in the current row order, and the rows are then stably partitioned by it, so relatives become neighbors and the runs stay long.

| 100,000 haplotypes, one core with AVX-512 | Sites | Bits for each allele | Pack | Unpack |
|-|-:|-:|-:|-:|
| Bred from eight founders | 40,000 | 0.022 | 1.5 s | 1.1 s |
| Unrelated coin tosses | 3,000 | 1.13 | 1.5 s | 1.9 s |

## Using it
Add the package to your project with `stet add PATH/TO/THIS/FOLDER seeds/haplopack`.

```stet
import seeds/haplopack { Collection, Packer, Unpacker }
import seeds/haplopack/sample { Breeder }

fn main() {
  // A small collection can be packed whole.
  collection = Collection { haplotypes: 3, sites: [[true, false, true], [false, false, true]] }
  Console.print("{haplopack.unpack(haplopack.pack(collection)) == collection}")

  // A large one goes a site at a time. Each piece of the stream could go straight to a file.
  var breeder = Breeder.new(100_000, 1), packer = Packer.new(100_000), stream = List<u8>()
  for _ in 0..100 { stream.append(packer.add(breeder.next_site())) }
  stream.append(packer.finish())

  var unpacker = Unpacker.new(max_haplotypes: 100_000), trues = 0
  for piece in stream.chunks(65_536) {
    unpacker.push(piece)
    while unpacker.next() is some(site) { trues += site.count(allele => allele) }
  }

  unpacker.finish()  // Don't leave this out: it's what refuses a stream that's cut short.
  Console.print("{stream.size} bytes held {trues} true alleles")
}
```

- `add` and `pack` fail with `WrongSiteSize` if a site doesn't have one allele for each haplotype.
- `next`, `finish` and `unpack` fail with a `Refusal`, such as `:truncated` or `:bad_checksum`. `next` gives a site only after its block's checksum has passed, so you get the sites of the blocks before the damage. `unpack` gives everything or nothing.
- `order()`, on a Packer or an Unpacker, is the rows sorted by the sites so far read backwards, with ties in original order.
- For close kin, a Packer's heap peaks at about 15 bytes for each haplotype and an Unpacker's at about 11, however many sites there are. Sites with the most runs possible take about 6 more. An Unpacker also keeps room for the most bytes that you've ever pushed ahead of your reading, so push small pieces and read after each.
- Every way of reading or counting refuses a stream of more than 10,000,000 haplotypes, unless you set another `max_haplotypes`, which may be higher.
- **`unpack` needs room for all of a stream's alleles,** at a byte each, and a few KB can stand for billions. For a stream that you don't trust, set both `max_haplotypes` and `max_sites`, which has no default limit, or use an Unpacker. Checksums catch accidents, and not forgery.

### Reading a region
Give `pack` or `Packer.new` a *spacing*, and every site whose number is a multiple of it becomes a *landmark*, at which the order is stored. A *stretch* runs from one landmark to the next. A Region then reads only the stretches that it touches, the stream's first block, and a few KB besides. It asks your function for each range of bytes, so the package itself needs no permissions.

```stet
import io
import seeds/haplopack { Packer, Region }
import seeds/haplopack/sample { Breeder }

fn main() {
  var breeder = Breeder.new(100_000, 1), packer = Packer.new(100_000, spacing: 500)
  out = io.create_new("barley.hpk", replacing: none)
  for _ in 0..3_000 { out.add(packer.add(breeder.next_site())) }
  out.add(packer.finish())
  out.close()

  file = io.open("barley.hpk")
  counts = haplopack.count(file.size(), (at, size) => file.read_exact(at, size))
  Console.print("{counts.haplotypes} haplotypes and {counts.sites} sites")

  var region = Region.open(
    file.size(),
    (at, size) => file.read_exact(at, size),
    first: 2_900,
    sites: 100,
    max_haplotypes: 100_000,
  )

  while region.next((at, size) => file.read_exact(at, size)) is some(site) {
    Console.print("{site.count(allele => allele)} true, and row {region.order()[0]} sorts first")
  }
}
```

- `haplopack.spacing_of` is called like `count`, and gives the stream's spacing, or none if it has no landmarks. With landmarks it reads and refuses just what `count` does, and without them it only reads the header.
- `count`, `spacing_of`, `open` and `next` fail with a `Refusal`, or with your function's own failure. A region that doesn't fit fails with `PastTheEnd`, which has the number of sites.
- A `next` that fails loses no site, so you can call it again. If an answer was only garbled, the region asks for those bytes again and carries on, with or without landmarks. An Unpacker that has refused a stream always does.
- With landmarks, `open` refuses a stream that's cut short or has bytes after its end, and a region past the end. `next` refuses a block that's damaged, moved or from another collection before giving any of its sites.
- With landmarks, `count` and `open` also refuse a file that another stream was written over without truncating it. They go by the first block after the header, which then passes its own checksum but isn't the one that the index lists. So **two streams that begin alike aren't told apart,** and you may be given the old one. Always truncate a file that you replace.
- Plain damage to that block, or to the index blocks that list it, stops only the regions that rest on it. If one of those index blocks is gone, about 50 KB around it are read, to see whether another stream's blocks run over its place. That can take over 64 KB with blocks of over 15 KB or with over 100,000 haplotypes. It can miss a write that was interrupted within a block of that place, an overwritten file that's also damaged there, or one whose first block is over 24 KB and is garbled as it's read. And it can take whole stretches that were moved there for another stream. Your function has to supply these ranges too, so give zeros for a sector that can't be read.
- With no landmarks, the answers are the same, but the whole stream is read, and a refusal can come after right sites. Call `next` until it returns none, since that last call checks the rest. If another collection overwrote the stream's start, its sites can come before the refusal, so if you may stop early, call `count` first.
- `unpack` and an Unpacker read both kinds of stream. An Unpacker can't look ahead, so if a stretch was copied in from a collection with the very same sites before it, it gives that stretch before it refuses. Versions of this package from before landmarks refuse the new kind as `:unknown_format`.
- A Region takes about as much memory as an Unpacker. At a landmark, `add` returns the whole order, which takes up to about 8 more bytes for each haplotype.

### Reading a region backwards
Give `Region.open` `backwards: true`. `first` and `sites` mean the same, but the sites come from the last to the first, each with the order that it has going forwards. This walks back from a gene at site 2,900 of the file above, until a plant stops matching its donor:

```stet
import io
import seeds/haplopack { Region }

fn main() {
  (gene, donor, plant) = (2_900, 0, 8)
  file = io.open("barley.hpk")
  var region = Region.open(
    file.size(),
    (at, size) => file.read_exact(at, size),
    first: 0,
    sites: gene + 1,
    max_haplotypes: 100_000,
    backwards: true,
  )

  var matching = 0
  while region.next((at, size) => file.read_exact(at, size)) is some(site) {
    if site[plant] != site[donor] { break }
    matching += 1
  }

  Console.print("{matching} sites match, from the gene back")
}
```

- **Time.** The first site costs as much as a region of just that site does, since it's unpacked from the landmark before it. Each later one costs two or three times what it does forwards. So with landmarks, a long region costs nothing extra if you stop early. On 300,000 sites of the sample collection of 100,000 haplotypes, at a spacing of 10,000, the last 1,000 sites take 0.3 to 0.4 s and all of them 22 s, where unpacking everything takes 8 s.
- **With no landmarks,** the first site is unpacked from the very start, so those 1,000 sites take 8 s, and all of them 32 s. A region past the end is refused by the first `next`, before any site.
- **Bytes.** It asks for the same bytes as it does forwards. With landmarks, it asks for each at most twice, besides checking the first block. Without them, going back over n blocks takes about n log n reads.
- **Memory.** It holds two orders, however long the region or the stretch is. For close kin, that takes up to about 3 more bytes for each haplotype than forwards. Unrelated plants take about 5 more, and sites with the most runs possible about 10.
- **Damage.** If you call `next` until it returns none, it's refused for the same damage as it is forwards. With landmarks, it meets that from the other side, so you first get the sites of any later stretches. Damage between the region's first landmark and its first site may only be refused by that last call, since no site rested on it. Failures, and trying again after one, are as they are forwards.

### Saving a damaged collection
An Unpacker gives the sites up to the first damage, and needs neither the index nor the stream's end. Regions give the stretches after it. So use both. This writes each site of the file above that they reach to saved.txt, once, with its number:

```stet
import io
import seeds/haplopack { Refusal, Region, Unpacker }

fn main() {
  (file, out) = (io.open("barley.hpk"), io.create_new("saved.txt", replacing: none))
  var next: Size = 0  // The number of the next site.

  save_from_start(file, out, edit next) catch Refusal(why) {
    Log.line("unpacking stopped at site {next}: {why}")
    save_stretches(file, out, edit next) catch Refusal(reason) {
      Log.line("no region can be read: {reason}")
    }
  }

  out.close()
}

fn save_from_start(file: io.File, out: io.File, edit next: Size) {
  var unpacker = Unpacker.new()
  file.read_with(piece => {
    unpacker.push(piece)
    while unpacker.next() is some(site) { save(site, out, edit next) }
  })

  unpacker.finish()
}

fn save_stretches(file: io.File, out: io.File, edit next: Size) {
  // With no landmarks, a region can't get past the damage either.
  spacing = haplopack.spacing_of(file.size(), (at, size) => file.read_exact(at, size)) else return
  sites = haplopack.count(file.size(), (at, size) => file.read_exact(at, size)).sites
  while next < sites {
    end = next + min(spacing - next % spacing, sites - next)
    {
      var region =
        Region.open(file.size(), (at, size) => file.read_exact(at, size), next, end - next)
      while region.next((at, size) => file.read_exact(at, size)) is some(site) {
        save(site, out, edit next)
      }
    } catch Refusal(why) {
      Log.line("skipped sites {next} to {end - 1}: {why}")
      next = end
    }
  }
}

// Writes a line such as "7 0110", and moves on to the next number.
fn save(site: [Bool], out: io.File, edit next: Size) {
  out.add(concat(["{next} ", site.map(allele => if allele { u8('1') } else { u8('0') }), "\n"]))
  next += 1
}
```

- Damage inside a stretch costs at most that stretch. A region that's read backwards from the next stretch's first site can often give you more of it, as far back as the damaged block. So if sites 2,000 to 2,099 were skipped, try the 101 sites from site 2,000 with `backwards: true`.
- Every region needs the stream's end, which has the trailer and the top of the index. A 393-byte index block after every 16th stretch is needed by those 16, another after every 256th by those 256, and so on. Those blocks come after the sites that they list, so damage to one loses no site, unless there's earlier damage too.
- A damaged header loses every site. A lost byte, a cut, or any damage to a stream with no landmarks, loses the sites from its block on.
- From a file that was written over, you get the new stream's sites. If the two streams begin alike, the old one's may follow them.

### Choosing a spacing
A landmark costs 3 bytes for each haplotype (1 up to 256 haplotypes, 2 up to 65,536, and 4 past 16,777,216), and about 100 more. A region has to unpack from the landmark before it, which is half a spacing on average, and a damaged block can lose up to a whole one. So choose the smallest spacing whose size you can afford. To add about a tenth, make it ten times a landmark's bytes, divided by the average bytes of a site.

For the sample collection of 100,000 haplotypes that's about 10,000, since a landmark takes 300 KB and a site 280 bytes. On 300,000 sites, that spacing takes the stream from 83.3 MB to 92.7 MB, and the last 1,000 sites take 0.3 to 0.5 s, where unpacking everything takes 7 to 8 s.

### The demo and the benchmark
The demo draws what the sorting does, and then times a round trip of the sample collection:

    stet build demo/main.stet -o tmp/demo
    tmp/demo --haplotypes 100000 --sites 3000

The benchmark gave the times above. Its `--kind` can be `kin`, `tosses`, `rare`, `noisy` or `mixed`:

    stet build bench/load.stet -o tmp/load
    tmp/load --haplotypes 100000 --sites 40000 --kind kin

## How it works
The stream is a header and then checksummed blocks (blocks.stet), which hold run lengths as Elias gamma codes (run_code.stet). decoder.stet reads those, and transform.stet does the sorting, in place.

With landmarks, there are also blocks of orders, an index and a trailer (landmarks.stet). The index is a tree with a digest of every block, which is written as it fills (index.stet). regions.stet follows it down from the trailer (stretches.stet), or reads a plain stream through (scan.stet). first_block.stet notices a stream that has been written over.

Backwards, a region goes forwards to its last site, and then undoes one partition at a time (rewinder.stet). way_back.stet gets it the runs in reverse, by walking the index the other way, or with no landmarks, by reading on again from a few checkpoints (trail.stet).

Reading or writing a site in sorted order would jump about in memory for every row. So each row holds a label that it shares with its close kin, a site is one vector pass over those labels, and only the few rows that differ from their kin are handled singly. run_finder.stet does that for packing, and restorer.stet for unpacking. About half of the remaining time is spent moving the order, which `order()` has to have ready after every site.

## What's proved
The proofs are of the tuned code as it's shipped. meaning.stet says what any bytes mean as a stream, and packing and unpacking are each proved against it. proved.stet has the laws that follow, and proofs/ has the lemmas.

### Packing and unpacking
These hold for every input, at any spacing or none. They aren't about regions, `count` or `spacing_of`.
- **Every allele comes back,** at its site and in its original row. That's so for `pack` and `unpack`, and for a Packer and an Unpacker however the stream is cut into pieces, as long as it's within your limits.
- **`order()` is the slow sort** of all the rows by the sites so far read backwards, with ties in original order, on a Packer and on an Unpacker. An Unpacker's is empty until it has given a site.
- **A sound stream that's cut short anywhere is refused** as `:truncated`, and the sites that you got before that are right. One with anything after its end is refused as `:trailing_bytes`.
- **A site only comes from a whole block whose checksum is right,** and only if the header's and every earlier block's are too. A stream that fails a checksum is refused. If any one byte of a sound stream is changed, other than in a block's size, it's refused, and you get just the sites of the blocks before that byte.
- **No call can panic,** whatever the bytes or the sites are. `pack`, `unpack`, `add`, `push`, `next` and both `finish` calls always end. (`stet add` still says that six loops may not, since it doesn't run the proofs.)
- What `unpack` returns is within your limits, and each of its sites has one allele for each haplotype.
- `add` and `pack` refuse a site exactly when it's the wrong size, and `add` then changes nothing.
- A site's code takes at most 1.5 bits for each allele and 1.5 more, rounded up to a whole byte.

### Regions
Less is proved here. **That a region gives the stream's own sites, refuses a damaged stream and accepts a sound one is only tested.** The proofs are also just for a stream in memory, whose fetching function gives a range or none. With a function that can fail, as reading a file can, the same rules are only tested.

These hold in either direction, whatever the bytes are, forged or not:
- `count`, `spacing_of`, `open` and `next` can't panic, and always end.
- Every order has each row exactly once, each site has one allele for each haplotype, and the haplotypes are within your limit.
- The orders agree with the sites. Of two neighboring sites, the later one's order is the earlier one's, stably partitioned by the later site.
- A region that isn't refused gives just as many sites as you asked for, and its order is empty until the first. A `next` that's refused changes neither the order nor the number of sites left.

Three of a region's steps are proved too. That it finds the right order, runs and digests to use in them is only tested.
- **An order is all that a landmark needs.** Its rows come back from their bytes, and carrying on from the right order, with the right runs, gives the same sites and orders as reading from the start.
- **Going back undoes going forwards.** From the right last order, with the right runs in reverse, the same sites come in reverse, each with the same order.
- **A block's digest in the index shows a change** to any one of its bytes.

### With no limit set
Whatever the bytes are, `unpack` and `count` never report more than 10,000,000 haplotypes, and no site or order from an Unpacker or a Region has more rows. For `count` and a Region, that's again for a stream in memory. That a larger stream is refused before any room is found for it is only tested.

### Where the proofs stop
- A stream with landmarks counts its bytes and its sites in 64 bits. Nothing checks that a Packer stays under those 16 exabytes.
- They don't cover running out of memory, or how long a call takes. A forged stream can ask `unpack` for gigabytes unless you set both limits.
- An argument that's out of its type's range, such as a negative `first` or a spacing of 0, panics in your own code, before the call.
- A checksum has 32 bits, so damage to several bytes, or to a block's size, passes about one time in four billion. `next` can then give wrong sites, even if the stream is refused further on. A forger can always make it pass.
- Nothing checks a forged landmark against the sites, so a forged stream that unpacks correctly can still have wrong regions.
- If a stream's start was overwritten with another collection's, those blocks pass their checksums. An Unpacker, or a region with no landmarks, gives their sites, and only refuses further on.
- An Unpacker only refuses a stream that's cut short when you call `finish`, and nothing makes you call it.
- They take the compiler on trust, with its vector code, and the claims of Stet's own libraries, such as the checksum's.

## What's only tested
- That a region's sites and orders are those that reading from the start gives, that the counts and the spacing are right, and that a sound stream's regions are refused only past its end (regions.tests, against the plain versions).
- That a region read backwards gives the sites and orders that it gives forwards, asks for the same bytes and is refused for the same flipped bits, and that it loses no site when your function fails. A forged stream can read differently in the two directions.
- That a region refuses a flipped bit in any byte that it rests on, a cut or extended stream, and a moved or foreign stretch, and that it isn't stopped by damage to other stretches.
- That the example of saving a damaged collection runs as shown, and saves each site that an Unpacker or a forwards region reaches (test/saving.stet).
- That a region gets past garbled answers, in either direction, with the same sites and orders.
- That a count and a region refuse a stream with landmarks that another was written over, and don't take plain damage for that.
- That a region asks for only its own stretches, the first block and a few KB, and what landmarks and reading backwards cost (test/regions.stet, and slow/landmark_cost.stet, which takes two minutes and is run by hand).
- That a flipped bit in a block's size is refused, barring that chance, and that a lost or repeated block is noticed.
- That the format is the one that stored streams have: against a bit-by-bit version, a stored stream of each kind and the checksums of full-size streams. The proofs would allow a change that was made to both ends and to meaning.stet.
- That working memory doesn't grow with the sites. test/memory.stet runs each end under a limit on its heap, for up to 300,000 sites, of close kin, of unrelated plants and of plants whose kinship keeps shifting. The limit counts room that's reserved, and is 18 bytes a haplotype for a Packer and 13 for an Unpacker, plus 48 KB. A Region is held to an Unpacker's limit, or backwards, to 16 bytes plus 72 KB. With landmarks, a Packer gets 8 bytes more, and there are up to a million stretches. That's for those collections, and isn't a bound for all.
- The compression, and that 3,000 sites of 100,000 close kin pack and unpack within five seconds each (test/full_size.stet).
- That the sample collection is of close kin, and that a seed decides it.

The round trip and the order are also tested against plain versions (model.tests), on both sides of the 4,096 haplotypes at which the tuned paths begin, and on forged streams of that size. The times in the table, and the memory figures under "Using it", were measured by hand.
