# Reviews

## 2027-01-07, at 32b656f
**No bug found in the program.** One memory figure in the README was too low, and five gaps are listed for the owner.

### What was tried
All of it was through the public interface, from a separate project that had added the package.
- The README's three examples, and its times for 100,000 haplotypes and 300,000 sites, with and without landmarks. They hold.
- About 13,000 regions in both directions, against a plain stable partition. The numbers of stretches, and of blocks in a stretch, were on both sides of where the index gains a level, up to 65,537 stretches. Spacings went from 1 to the largest Int. Sites were of kin, coin tosses, all ties, and the most and the costliest runs.
- Each of those again past the end, with a changed byte, and with a caller that fails every second read. Both directions asked for the same bytes, and gave the same refusal.
- A stream replaced by another while a region was open (1,200 times), one partly overwritten by another, and 30,000 forged ones. Nothing panicked or hung. No unforged region ended without a refusal after a wrong site.
- A stream of 4.6 GB, and collections of 300 million haplotypes and of 20 million sites.

### A figure that was too low
The README said that reading backwards takes "up to about 3 more bytes for each haplotype" than forwards. That's so for close kin. For 200 sites of 70,000 to 131,100 haplotypes, under a limit on the heap, it took 4 or 5 more for coin tosses, and 6 to 10 more for sites that alternate in sorted order (26 against 16 at worst). Rule 5 still holds, so the README now gives these figures.

### For the owner to decide
1. **With no landmarks, a region can give another collection's sites before it's refused.** Pack two collections of 2,000 haplotypes and 600 sites, and write the first 12 KB of one over the other, as a copy that was interrupted would. Twenty sites from site 0 are then the intruder's, in either direction, and only the call after the last site refuses. One who stops early, as the README's backwards example does, is never told. With landmarks, the region is refused at once. NOTES.md allows this for one who unpacks in pieces. Is it within rule 8 for a region too?
2. **With no landmarks, one garbled read stops a region for good.** Flip a bit in one answer of the fetching function, and give the right bytes from then on. `next` goes on refusing, in either direction, so the region has to be opened again and read from the very start. With landmarks, the next call carries on. NOTES.md only says that a refusal is repeated "as long as the bytes are the same". Should both kinds recover?
3. **By default, 37 forged bytes ask for 16 GB at once.** They're a header of 2^32 - 1 haplotypes and one site, given to `unpack` with no limits. The README warns of this, but rule 4 says that no input crashes a reader. Should there be a default limit?
4. **A stream that unpacks correctly may still have wrong regions, if it's forged.** In A at a spacing of 3, swap the first two rows of the order at site 3, and redo the checksums. `unpack` gives A, but a region from site 3 gives 0010 for 0001, with no refusal. Backwards, sites 0 and 1 come out wrong too. No call checks a stream's landmarks against its sites. Should one?
5. **Saving a damaged collection needs things that may be lost.** The README says to read each stretch as a region, but no call gives the spacing. One changed byte in the header's checksum loses every site. One in the last byte stops every region, though an Unpacker still gives the sites.
