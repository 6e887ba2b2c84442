# Reviews
The owner has since decided all seven gaps below. NOTES.md has the rules as they stand.

## 2027-01-07, at 32b656f
**No bug found in the program.** One memory figure in the README was too low, and five gaps are listed for the owner.

### What was tried
All of it was through the public interface, from a separate project that had added the package.
- The README's three examples, and its times for 100,000 haplotypes and 300,000 sites, with and without landmarks. They hold.
- About 13,000 regions in both directions, against a plain stable partition. The numbers of stretches, and of blocks in a stretch, were on both sides of where the index gains a level, up to 65,537 stretches. Spacings went from 1 to the largest Int. Sites were of kin, coin tosses, all ties, and the most and the costliest runs.
- Each of those again past the end, with a changed byte, and with a caller that fails every second read. Both directions asked for the same bytes, and gave the same refusal.
- A stream replaced by another while a region was open (1,200 times), one partly overwritten by another, and 30,000 forged ones. Nothing panicked or hung. No unforged region ended without a refusal after a wrong site.
- A stream of 4.6 GB, and collections of 300 million haplotypes and of 20 million sites.

### A figure that was too low
The README said that reading backwards takes "up to about 3 more bytes for each haplotype" than forwards. That's so for close kin. For 200 sites of 70,000 to 131,100 haplotypes, under a limit on the heap, it took 4 or 5 more for coin tosses, and 6 to 10 more for sites that alternate in sorted order (26 against 16 at worst). Rule 5 still holds, so the README now gives these figures.

### For the owner to decide
1. **With no landmarks, a region can give another collection's sites before it's refused.** Pack two collections of 2,000 haplotypes and 600 sites, and write the first 12 KB of one over the other, as a copy that was interrupted would. Twenty sites from site 0 are then the intruder's, in either direction, and only the call after the last site refuses. One who stops early, as the README's backwards example does, is never told. With landmarks, the region is refused at once. NOTES.md allows this for one who unpacks in pieces. Is it within rule 8 for a region too?
2. **With no landmarks, one garbled read stops a region for good.** Flip a bit in one answer of the fetching function, and give the right bytes from then on. `next` goes on refusing, in either direction, so the region has to be opened again and read from the very start. With landmarks, the next call carries on. NOTES.md only says that a refusal is repeated "as long as the bytes are the same". Should both kinds recover?
3. **By default, 37 forged bytes ask for 16 GB at once.** They're a header of 2^32 - 1 haplotypes and one site, given to `unpack` with no limits. The README warns of this, but rule 4 says that no input crashes a reader. Should there be a default limit?
4. **A stream that unpacks correctly may still have wrong regions, if it's forged.** In A at a spacing of 3, swap the first two rows of the order at site 3, and redo the checksums. `unpack` gives A, but a region from site 3 gives 0010 for 0001, with no refusal. Backwards, sites 0 and 1 come out wrong too. No call checks a stream's landmarks against its sites. Should one?
5. **Saving a damaged collection needs things that may be lost.** The README says to read each stretch as a region, but no call gives the spacing. One changed byte in the header's checksum loses every site. One in the last byte stops every region, though an Unpacker still gives the sites.

## 2027-01-07, second review, at 45b1048
**No bug found.** There are two more gaps for the owner, and the first gives a wrong answer without warning. What the README calls proved wasn't checked again.

### What was tried
This looked where the review above didn't, again from a separate project.
- **Packing, and other builds.** 1,800 collections of up to 140,000 haplotypes, in 16 shapes aimed at the tuned paths, against a plain stable partition. They had wrong-sized sites among the good ones, pieces down to no bytes, and two regions open at once. A plain build, a release, `--no-avx512` and `--min` gave the same streams and answers. So did Wasm, JavaScript and a run under valgrind, on 40 smaller ones. A build for ARM compiled, but wasn't run.
- **Real files.** One that was empty, text, padded, reached through a link or had its line ends converted. One that was cut, renamed over or appended to while a region was open. And 300 with a sector wiped or misplaced, each then saved a stretch at a time in both directions. None gave a wrong site.
- **Callers.** A hundred tasks reading regions of one file at once, whose reads timed out 51,000 times and were tried again. And a stream stored inside another collection, fetched through that one's regions.
- **Older versions.** With no spacing, the bytes are those of the versions before tuning, before landmarks and before reading backwards. The first two refuse landmarks as `:unknown_format`. Forwards is as fast as in the third, within the noise.
- **Time and memory,** by shape, by spacing and up to 17 million haplotypes. No shape took a Packer over 5 s for 3,000 sites of 100,000 haplotypes. The README's table holds, and so do its memory figures for a Packer and an Unpacker.
- **The demo and the benchmark,** with the demo's options at and past their limits, short of the most haplotypes and sites.

### For the owner to decide
6. **With landmarks, a stream written over a longer one can be read as the old one, with no refusal.** Pack 3,000 sites of `Breeder.new(100_000, 1)` at a spacing of 500. Write 1,000 sites of seed 2, at the same spacing, over that file without truncating it, as `dd conv=notrunc` would. An Unpacker gives the 1,000 new sites, and then `:trailing_bytes`. But `count` says 3,000, and 100 sites from site 2,900 are the old collection's, in either direction, even when read until `next` returns none. Regions from sites 0 and 900 are refused as `:bad_checksum`. If the new stream is 3,000 sites at a spacing of 1,500, even the count looks right.

   The README and NOTES.md say that bytes after a stream's end are refused, and here they aren't. It isn't listed as a bug because the same file is also the old stream with its first stretches damaged, whose later ones rule 3 says must be read. Which rule should give way? If it stays as it is, the README should warn of it.
7. **A little damage can keep many sound stretches from being saved.** This adds to gap 5. Take 4,000 sites of `Breeder.new(3_000, 1)` at a spacing of 100, which is 40 stretches.
   - Remove the stream's middle byte. Every region is refused as `:truncated`, and an Unpacker gives 2,000 sites. No call reaches the 19 sound stretches after the damaged one. Should one?
   - Flip a bit in the first 393-byte index block. Regions lose sites 0 to 1,599, as the README warns, and 5 of the 300 bad sectors above cost 16 or 17 stretches. An Unpacker still gives all 1,600, but the README's way to save a collection uses only regions. Should it say to run an Unpacker first?
