# haplopack
This Stet package compresses a seed bank's haplotypes, and gives every allele back. A hundred thousand closely related plants take a small fraction of a bit for each marker. You can pack and unpack a collection one marker at a time, so it never has to fit in memory, and you can read a few markers without unpacking the rest.

A *site* is one genetic marker. It's a list with an allele, `false` or `true`, for each haplotype, and a haplotype's place in that list is its *row*. The packed bytes are a *stream*. The package uses the positional Burrows-Wheeler transform: it sorts the rows again after every site, so that relatives become neighbors and the next site is a few long runs.

| 100,000 haplotypes, one core with AVX-512 | Sites | Bits for each allele | Pack | Unpack |
|-|-:|-:|-:|-:|
| Bred from eight founders | 40,000 | 0.022 | 1.5 s | 1.1 s |
| Unrelated coin tosses | 3,000 | 1.13 | 1.5 s | 1.9 s |

It's proved that every allele comes back, that the rows are sorted correctly, and that unpacking refuses a stream that's cut short or fails a checksum. That reading just part of a stream gives the right sites is only tested, and so are the speed and the memory. [What's proved](#whats-proved) and [What's only tested](#whats-only-tested) have the details.

## Getting started
Make a project, and add the package to it. Adding it takes about a minute.

```sh
stet new barley tool empty
cd barley
stet add PATH/TO/THIS/FOLDER seeds/haplopack
```

The package itself uses no files, but most of the examples do, and Stet won't build them until you allow that. So add a `may edit` line to the `limits` block in the project's package.stet:

```limits
limits src/main.stet
  may run nothing
  may edit barley.hpk, saved.txt
```

Each example below is a whole program. Save it as src/main.stet, and run it with `stet run`. Take them in order, since the second writes the file that the later ones read. You can run any of them again.

## Packing a collection and reading it back
If a collection fits in memory, `pack` turns it into a stream, and `unpack` turns that back.

```stet
import seeds/haplopack { Collection }

fn main() {
  collection = Collection { haplotypes: 3, sites: [[true, false, true], [false, false, true]] }
  stream = haplopack.pack(collection)
  Console.print("{stream.size} bytes hold {haplopack.unpack(stream).sites}")
}
```

It prints:

```text
30 bytes hold [[true, false, true], [false, false, true]]
```

For a large collection, give a Packer one site at a time, and write out the bytes that it returns. To read them back, push them to an Unpacker in pieces of any size, and take the sites as they come. This example gets its sites from the package's sample collection, which is bred from a few founders. The `spacing` is optional, and is there for the later examples.

```stet
import io
import seeds/haplopack { Packer, Unpacker }
import seeds/haplopack/sample { Breeder }

fn main() {
  io.save_with("barley.hpk", write => {
    var breeder = Breeder.new(100_000, seed: 1), packer = Packer.new(100_000, spacing: 500)
    for _ in 0..3_000 { write(packer.add(breeder.next_site())) }
    write(packer.finish())
  })

  file = io.open("barley.hpk")
  var unpacker = Unpacker.new(), sites = 0, trues = 0
  file.read_with(piece => {
    unpacker.push(piece)
    while unpacker.next() is some(site) {
      sites += 1
      trues += site.count(allele => allele)
    }
  })

  unpacker.finish()  // Don't leave this out: it's what refuses a stream that's cut short.
  Console.print("{file.size()} bytes hold {sites} sites, with {trues} true alleles")
}
```

It writes barley.hpk, in place of any file of that name, and prints:

```text
2509705 bytes hold 3000 sites, with 151712296 true alleles
```

- `add` and `pack` fail with `WrongSiteSize` if a site doesn't have one allele for each haplotype.
- `unpack`, and an Unpacker's `next` and `finish`, fail with a `Refusal` if the stream is [damaged](#damaged-streams) or is over your [limits](#limits-and-memory).
- `order()`, on a Packer or an Unpacker, gives the rows sorted by the sites so far read backwards, with ties in original order.

## Reading a region
A *region* is a series of neighboring sites. To read one quickly, give `pack` or `Packer.new` a *spacing*. Every site whose number is a multiple of it then becomes a *landmark*, at which the order is stored, and a *stretch* runs from one landmark to the next. A Region reads only the stretches that it touches, the stream's first block, and a few KB besides. It asks your function for each range of bytes, so the stream can be anywhere.

```stet
import io
import seeds/haplopack { Region }

fn main() {
  file = io.open("barley.hpk")
  counts = haplopack.count(file.size(), (at, size) => file.read_exact(at, size))
  Console.print("{counts.haplotypes} haplotypes and {counts.sites} sites")

  var region =
    Region.open(file.size(), (at, size) => file.read_exact(at, size), first: 2_900, sites: 3)
  while region.next((at, size) => file.read_exact(at, size)) is some(site) {
    Console.print("{site.count(allele => allele)} true, and row {region.order()[0]} sorts first")
  }
}
```

It prints the counts, and then a line for each of the sites 2,900 to 2,902:

```text
100000 haplotypes and 3000 sites
39812 true, and row 93306 sorts first
72014 true, and row 93306 sorts first
49739 true, and row 62816 sorts first
```

- With no landmarks, the answers are the same, but the whole stream is read. `unpack` and an Unpacker read both kinds of stream. Versions of this package from before landmarks refuse a stream that has them as `:unknown_format`.
- `haplopack.spacing_of` is called like `count`, and gives the stream's spacing, or none if it has no landmarks. With landmarks it reads and refuses just what `count` does, and without them it only reads the header.
- `count`, `spacing_of`, `open` and `next` fail with a `Refusal`, or with your function's own failure. If your function gives none for a range, that's refused as `:truncated`.
- A region that doesn't fit fails with `PastTheEnd`, which has the number of sites. With landmarks, `open` does that. Without them, `next` does when it comes to the stream's end, which backwards is before it gives any site.

### Reading backwards
Give `Region.open` `backwards: true`. `first` and `sites` mean the same, but the sites come from the last to the first, each with the order that it has going forwards. This example walks back from a gene at site 2,900, until a plant stops matching its donor.

```stet
import io
import seeds/haplopack { Region }

fn main() {
  (gene, donor, plant) = (2_900, 0, 11)
  file = io.open("barley.hpk")
  var region = Region.open(
    file.size(),
    (at, size) => file.read_exact(at, size),
    first: 0,
    sites: gene + 1,
    backwards: true,
  )

  var matching = 0
  while region.next((at, size) => file.read_exact(at, size)) is some(site) {
    if site[plant] != site[donor] { break }
    matching += 1
  }

  Console.print("{matching} sites match, from the gene back")
}
```

It goes back past the landmark at site 2,500, and prints:

```text
597 sites match, from the gene back
```

- The first site costs as much as a region of just that site does, since it's unpacked from the landmark before it. Each later one costs two or three times what it does forwards. So with landmarks, a long region costs nothing extra if you stop early.
- On 300,000 sites of the sample collection of 100,000 haplotypes, at a spacing of 10,000, the last 1,000 sites take 0.3 to 0.4 s and all of them 22 s, where unpacking everything takes 8 s. With no landmarks, the first site is unpacked from the very start, so those 1,000 sites take 8 s, and all of them 32 s.
- It asks for the same bytes as it does forwards. With landmarks, it asks for each at most twice, besides checking the first block. Without them, going back over n blocks takes about n log n reads.

### Choosing a spacing
A landmark costs 3 bytes for each haplotype (1 up to 256 haplotypes, 2 up to 65,536, and 4 past 16,777,216), and about 100 more. A region has to unpack from the landmark before it, which is half a spacing on average, and a damaged block can lose up to a whole one. So choose the smallest spacing whose size you can afford. To add about a tenth, make it ten times a landmark's bytes, divided by the average bytes of a site.

For the sample collection of 100,000 haplotypes that's about 10,000, since a landmark takes 300 KB and a site 280 bytes. On 300,000 sites, that spacing takes the stream from 83.3 MB to 92.7 MB, and the last 1,000 sites take 0.3 to 0.5 s, where unpacking everything takes 7 to 8 s.

## Limits and memory
- Every way of reading or counting refuses a stream of more than 10,000,000 haplotypes, unless you set another `max_haplotypes`, which may be higher.
- **`unpack` needs room for all of a stream's alleles,** at a byte each, and a few KB can stand for billions. For a stream that you don't trust, set both `max_haplotypes` and `max_sites`, which has no default limit, or use an Unpacker.
- For close kin, a Packer's heap peaks at about 15 bytes for each haplotype and an Unpacker's at about 11, however many sites there are. Sites with the most runs possible take about 6 more. At a landmark, `add` returns the whole order, which takes up to about 8 more.
- An Unpacker also keeps room for the most bytes that you've ever pushed ahead of your reading, so push small pieces and read after each.
- A Region takes about as much memory as an Unpacker. Backwards, it holds two orders, however long the region or the stretch is. For close kin, that takes up to about 3 more bytes for each haplotype. Unrelated plants take about 5 more, and sites with the most runs possible about 10.

## Damaged streams
A stream is made of *blocks*, each with a checksum, and you're only given a site once its block has passed. Damage is reported as a `Refusal`, such as `:truncated` or `:bad_checksum`. Checksums catch accidents, and not forgery.

### What each reader does
- `unpack` gives everything or nothing.
- An Unpacker gives the sites of the blocks before the damage, and then refuses the stream for good. It can't look ahead, so if a stretch was copied in from a collection with the very same sites before it, it gives that stretch before it refuses.
- With landmarks, a region's `open` refuses a stream that's cut short or has bytes after its end. Its `next` refuses a block that's damaged, moved or from another collection before giving any of its sites. Damage to the sites of other stretches doesn't stop it.
- With no landmarks, a region's refusal can come after right sites. Call `next` until it returns none, since that last call checks the rest.
- Backwards, a region is refused for the same damage as it is forwards, if you call `next` until it returns none. With landmarks, it meets that from the other side, so you first get the sites of any later stretches. Damage between the region's first landmark and its first site may only be refused by that last call, since no site rested on it.
- A region's `next` that fails loses no site, so you can call it again. If an answer was only garbled, the region asks for those bytes again and carries on, in either direction and with or without landmarks.

### Files that were written over
Always truncate a file that you replace. Otherwise it holds the start of the new stream and the end of the old one.
- With no landmarks, the sites of a collection that overwrote the stream's start can come before the refusal. So if you may stop reading a region early, call `count` first.
- With landmarks, `count` and `open` refuse such a file. They go by the first block after the header, which then passes its own checksum but isn't the one that the stream's index lists. So **two streams that begin alike aren't told apart,** and you may be given the old one.
- Plain damage to that block, or to the index blocks that list it, stops only the regions that rest on it. Your function still has to supply these ranges, so give zeros for a sector that can't be read.
- If one of those index blocks is gone, about 50 KB around it are read, to see whether another stream's blocks run over its place. That keeps what's read on top of the first block within 64 KB, unless there are blocks of over 15 KB or there are over 100,000 haplotypes.
- That test can miss an overwritten file if the writing was interrupted within a block of that place, if the file is also damaged there, or if its first block is over 24 KB and is garbled as it's read. It can also take whole stretches that were moved or copied there for another stream, and so stop every region.

### Saving a damaged collection
An Unpacker gives the sites up to the first damage, and needs neither the index nor the stream's end. Regions give the stretches after it. So this example uses both, to save each site of barley.hpk that they reach.

```stet
import file_changes
import io
import seeds/haplopack { Refusal, Region, Unpacker }

fn main() {
  (file, out) = (io.open("barley.hpk"), file_changes.create("saved.txt"))
  var next: Size = 0  // The number of the next site.

  save_from_start(file, out, edit next) catch Refusal(why) {
    Log.line("unpacking stopped at site {next}: {why}")
    save_stretches(file, out, edit next) catch Refusal(reason) {
      Log.line("no region can be read: {reason}")
    }
  }

  out.close()
}

fn save_from_start(file: io.File, out: io.File, edit next: Size) {
  var unpacker = Unpacker.new()
  file.read_with(piece => {
    unpacker.push(piece)
    while unpacker.next() is some(site) { save(site, out, edit next) }
  })

  unpacker.finish()
}

fn save_stretches(file: io.File, out: io.File, edit next: Size) {
  // With no landmarks, a region can't get past the damage either.
  spacing = haplopack.spacing_of(file.size(), (at, size) => file.read_exact(at, size)) else return
  sites = haplopack.count(file.size(), (at, size) => file.read_exact(at, size)).sites
  while next < sites {
    end = next + min(spacing - next % spacing, sites - next)
    {
      var region =
        Region.open(file.size(), (at, size) => file.read_exact(at, size), next, end - next)
      while region.next((at, size) => file.read_exact(at, size)) is some(site) {
        save(site, out, edit next)
      }
    } catch Refusal(why) {
      Log.line("skipped sites {next} to {end - 1}: {why}")
      next = end
    }
  }
}

// Writes a line such as "7 0110", and moves on to the next number.
fn save(site: [Bool], out: io.File, edit next: Size) {
  out.add(concat(["{next} ", site.map(allele => if allele { u8('1') } else { u8('0') }), "\n"]))
  next += 1
}
```

It writes saved.txt, in place of any file of that name, with a line for each site that has its number and its alleles. If barley.hpk is sound, that's 3,000 lines and 300 MB, and it prints nothing. Otherwise it also logs where unpacking stopped, and which sites it skipped.

- Damage inside a stretch costs at most that stretch. A region that's read backwards from the next stretch's first site can often give you more of it, as far back as the damaged block. The example doesn't try that. So if sites 2,000 to 2,099 were skipped, try the 101 sites from site 2,000 with `backwards: true`.
- Every region needs the stream's end, which has the trailer and the top of the index. A 393-byte index block after every 16th stretch is needed by those 16, another after every 256th by those 256, and so on. Those blocks come after the sites that they list, so damage to one loses no site, unless there's earlier damage too.
- A damaged header loses every site. A lost byte, a cut, or any damage to a stream with no landmarks, loses the sites from its block on.
- From a file that was written over, you get the new stream's sites. If the two streams begin alike, the old one's may follow them.

## What's proved
The proofs are of the tuned code as it's shipped. meaning.stet says what any bytes mean as a stream, and packing and unpacking are each proved against it. proved.stet has the laws that follow, and proofs/ has the lemmas.

### About packing and unpacking
These hold for every input, at any spacing or none. They aren't about regions, `count` or `spacing_of`.
- **Every allele comes back,** at its site and in its original row. That's so for `pack` and `unpack`, and for a Packer and an Unpacker however the stream is cut into pieces, as long as it's within your limits.
- **`order()` is the slow sort** of all the rows by the sites so far read backwards, with ties in original order, on a Packer and on an Unpacker. An Unpacker's is empty until it has given a site.
- **A sound stream that's cut short anywhere is refused** as `:truncated`, and the sites that you got before that are right. One with anything after its end is refused as `:trailing_bytes`.
- **A site only comes from a whole block whose checksum is right,** and only if the header's and every earlier block's are too. A stream that fails a checksum is refused. If any one byte of a sound stream is changed, other than in a block's size, it's refused, and you get just the sites of the blocks before that byte.
- **No call can panic,** whatever the bytes or the sites are. `pack`, `unpack`, `add`, `push`, `next` and both `finish` calls always end. (`stet add` still says that five loops may not, since it doesn't run the proofs.)
- What `unpack` returns is within your limits, and each of its sites has one allele for each haplotype.
- `add` and `pack` refuse a site exactly when it's the wrong size, and `add` then changes nothing.
- A site's code takes at most 1.5 bits for each allele and 1.5 more, rounded up to a whole byte.

### About regions
Less is proved here. **That a region gives the stream's own sites, refuses a damaged stream and accepts a sound one is only tested.** The proofs are also just for a stream in memory, whose fetching function gives a range or none. With a function that can fail, as reading a file can, the same rules are only tested.

These hold in either direction, whatever the bytes are, forged or not:
- `count`, `spacing_of`, `open` and `next` can't panic, and always end.
- Every order has each row exactly once, each site has one allele for each haplotype, and the haplotypes are within your limit.
- The orders agree with the sites. Of two neighboring sites, the later one's order is the earlier one's, stably partitioned by the later site.
- A region that isn't refused gives just as many sites as you asked for, and its order is empty until the first. A `next` that's refused changes neither the order nor the number of sites left.

Three of a region's steps are proved too. That it finds the right order, runs and digests to use in them is only tested.
- **An order is all that a landmark needs.** Its rows come back from their bytes, and carrying on from the right order, with the right runs, gives the same sites and orders as reading from the start.
- **Going back undoes going forwards.** From the right last order, with the right runs in reverse, the same sites come in reverse, each with the same order.
- **A block's digest in the index shows a change** to any one of its bytes.

### With no limit set
Whatever the bytes are, `unpack` and `count` never report more than 10,000,000 haplotypes, and no site or order from an Unpacker or a Region has more rows. For `count` and a Region, that's again for a stream in memory. That a larger stream is refused before any room is found for it is only tested.

### Where the proofs stop
- A stream with landmarks counts its bytes and its sites in 64 bits. Nothing checks that a Packer stays under those 16 exabytes.
- They don't cover running out of memory, or how long a call takes. A forged stream can ask `unpack` for gigabytes unless you set both limits.
- An argument that's out of its type's range, such as a negative `first` or a spacing of 0, panics in your own code, before the call.
- A checksum has 32 bits, so damage to several bytes, or to a block's size, passes about one time in four billion. `next` can then give wrong sites, even if the stream is refused further on. A forger can always make it pass.
- Nothing checks a forged landmark against the sites, so a forged stream that unpacks correctly can still have wrong regions.
- If a stream's start was overwritten with another collection's, those blocks pass their checksums. An Unpacker, or a region with no landmarks, gives their sites, and only refuses further on.
- An Unpacker only refuses a stream that's cut short when you call `finish`, and nothing makes you call it.
- They take the compiler on trust, with its vector code, and the claims of Stet's own libraries, such as the checksum's.

## What's only tested
Tests check each of these statements, but no proof does.
- A region's sites and orders are those that reading from the start gives, the counts and the spacing are right, and a sound stream's regions are refused only past its end (regions.tests).
- A region read backwards gives the sites and orders that it gives forwards, asks for the same bytes and is refused for the same flipped bits (regions.tests and damage.tests). A forged stream can read differently in the two directions.
- A region refuses a flipped bit in any byte that it rests on, a cut or extended stream, and a moved or foreign stretch, and it isn't stopped by damage to other stretches (damage.tests).
- A region gets past garbled answers and your function's failures, in either direction, with the same sites and orders (retries.tests).
- A count and a region refuse a stream with landmarks that another was written over, and don't take plain damage for that (first_block.tests).
- A region asks for only its own stretches, the first block and a few KB (regions.tests and test/regions.stet). Landmarks and reading backwards are as cheap as they should be (slow/landmark_cost.stet).
- A flipped bit in a block's size is refused, barring a checksum that passes by chance, and a lost or repeated block is noticed.
- The format is the one that stored streams have. It's compared with a bit-by-bit version, a stored stream of each kind and the checksums of full-size streams. The proofs would allow a change that was made to both ends and to meaning.stet.
- Working memory doesn't grow with the sites. test/memory.stet runs each end under a limit on its heap, for up to 300,000 sites, of close kin, of unrelated plants and of plants whose kinship keeps shifting. The limit counts room that's reserved, and is 18 bytes a haplotype for a Packer and 13 for an Unpacker, plus 48 KB. A Region is held to an Unpacker's limit, or backwards, to 16 bytes plus 72 KB. With landmarks, a Packer gets 8 bytes more, and there are up to a million stretches. That's for those collections, and isn't a bound for all.
- Close kin take a fraction of a bit for each allele, and 3,000 sites of 100,000 of them pack and unpack within five seconds each (test/full_size.stet).
- The sample collection is of close kin, and a seed decides it.
- Each example here runs twice in a new project, and prints what's shown (slow/readme.stet). The one that saves a collection saves each site that an Unpacker or a forwards region reaches (test/saving.stet).

The round trip and the order are also tested against plain versions (model.tests), on both sides of the 4,096 haplotypes at which the tuned paths begin, and on forged streams of that size. The times in this README, and the figures under "Limits and memory", were measured by hand.

## Working on the package
`stet prove --thorough` proves the claims, and `stet test --thorough --scripts` runs the tests and the scripts in test/. Those in slow/ can take a minute or two each, so they're run by hand, from this folder:

    stet run slow/readme.stet
    stet build slow/landmark_cost.stet -o tmp/landmark_cost && tmp/landmark_cost

The tests share the helpers in streams.tests, outcomes.tests and callers.tests. NOTES.md has the rules that must always hold.

### How it works
The stream is a header and then checksummed blocks (blocks.stet), which hold run lengths as Elias gamma codes (run_code.stet). encoder.stet writes those, decoder.stet reads them, and transform.stet does the sorting, in place. With landmarks, there are also blocks of orders, an index and a trailer (landmarks.stet). The index is a tree with a digest of every block, which is written as it fills (index.stet).

Reading or writing a site in sorted order would jump about in memory for every row. So each row holds a label that it shares with its close kin, a site is one vector pass over those labels, and only the few rows that differ from their kin are handled singly. run_finder.stet does that for packing, and restorer.stet for unpacking, from the number of haplotypes that limits.stet gives. About half of the remaining time is spent moving the order, which `order()` has to have ready after every site.

A region (regions.stet) is a source and a way to go through it. The source (source.stet) follows the index down from the trailer (stretches.stet), or reads a stream with no landmarks through (scan.stet). As it's opened, first_block.stet notices a stream that has been written over. way_forwards.stet restores the sites in turn. way_back.stet goes forwards to the last site, and then undoes one partition at a time (rewinder.stet). The source gets it the blocks in reverse by walking the index the other way, or with no landmarks, by reading on again from a few checkpoints (trail.stet).

### The demo and the benchmark
The demo draws what the sorting does, and then times a round trip of the sample collection:

    stet build demo/main.stet -o tmp/demo
    tmp/demo --haplotypes 100000 --sites 3000

The benchmark gave the times in the table at the top. Its `--kind` can be `kin`, `tosses`, `rare`, `noisy` or `mixed`:

    stet build bench/load.stet -o tmp/load
    tmp/load --haplotypes 100000 --sites 40000 --kind kin
