# Notes

## Rules that must always hold
1. Every allele comes back, at its site and in its original row, however unrelated the plants are.
2. The order at any site is that of a slow sort of the rows by their earlier markers read backwards, with false first and ties in original order.
3. Damage is refused, and I'm never given a site or an order that rests on it. That covers a stream that's cut short or fails a checksum, and a stretch that was moved or copied in from a different collection. With landmarks, damage stops only what rests on it, with one exception: if the first block passes its own checksum but isn't the one that the stream was finished with, a count and every region are refused, before any site. The limits that README.md gives for all this are accepted.
4. No input crashes or hangs a reader, and every order given has each row exactly once, even with forged checksums.
5. Working memory grows with the haplotypes, and never with the sites, at any spacing, whether I pack, unpack or read a region in either direction.
6. A hundred thousand close kin take a fraction of a bit per marker, and a few thousand of their sites pack or unpack in seconds. That's for streams whose landmarks are far apart, or that have none, since a spacing is obeyed however small it is.
7. A region's sites, and the order after each, are exactly those that reading from the very start gives, whatever the spacing. Backwards, they come in the opposite sequence. With damage, each direction gives only right sites, and is then refused.
8. A region's `next` that fails loses no site, whether the failure is a refusal or my own, and can be called again. It repeats a refusal as long as the bytes are the same. Once they're right, it gives exactly the sites and orders that it would have given anyway, with or without landmarks. A garbled answer costs one refusal, which with no landmarks comes when its block is reached, and so may be some calls later.
9. With no spacing, the bytes are exactly those that were written before there were landmarks.
10. With no limit set, no stream makes a reader find room for more than 10,000,000 haplotypes.

## Other rules
- A collection has fewer than 2^32 haplotypes. It may have none, and it may have no sites.
- Each site takes at least a byte, so a handful of haplotypes doesn't compress.
- An Unpacker's `finish` checks any sites that weren't taken, and drops them.
- A damaged block size may be refused as truncated or malformed, since it hides where the checksum is.
- A region or a count may refuse damage to the last bytes of a stream with landmarks as truncated, since it looks like a cut.
- A range that the caller supplies at the wrong size is refused as truncated, like one that it can't supply.
- The caller's limit on haplotypes also applies to the spacing and to an empty region.
- On the sample collection of 100,000 haplotypes and 300,000 sites, at a spacing of 10,000, the last 1,000 sites come backwards in under half the time of unpacking everything.
