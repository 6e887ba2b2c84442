# Notes

## Open questions
- Should the README's way of saving a collection also read backwards? It's taken not to, since you asked for sites 0 to 1,999 and 2,100 to 3,999 when the middle byte of your 4,000 sites is flipped. That byte is in the order at site 2,000, and a region read backwards from site 2,100 gives the other 100 too. The README says how.
- Rule 11 needs the index to say what the first block was. What should happen when an index block that leads to it is gone? It's taken as overwritten if sound blocks run over its place, and otherwise as plain damage. So the old collection can still be read if the writing was interrupted within a block of that place, or if an overwritten file is also damaged there, or has a first block of over 24 KB that's garbled as it's read. And whole stretches that were moved or copied over that place can stop every region.
- May that test go over the 64 KB, rather than guess? It's taken that it may. That needs such an index block to be gone, and blocks of over 15 KB or a collection of over 100,000 haplotypes.

## Rules that must always hold
1. Every allele comes back, at its site and in its original row, however unrelated the plants are.
2. The order at any site is that of a slow sort of the rows by their earlier markers read backwards, with false first and ties in original order.
3. A stream that's cut short or fails a checksum is refused, and I'm never given a site from the damaged part. A region of a stream with landmarks isn't stopped by damage to the sites of a stretch that it doesn't touch, unless rule 11 applies.
4. No input crashes or hangs a reader, and every order given has each row exactly once, even with forged checksums.
5. Working memory grows with the haplotypes, and never with the sites, at any spacing, whether I pack, unpack or read a region in either direction.
6. A hundred thousand close kin take a fraction of a bit per marker, and a few thousand of their sites pack or unpack in seconds.
7. A region's sites, and the order after each, are exactly those that reading from the very start gives, whatever the spacing.
8. I'm never given a site or an order that rests on damaged bytes. That includes a stretch that was moved, or copied in from a different collection.
9. With no spacing, the bytes are exactly those that were written before there were landmarks.
10. In a sound stream, a region read backwards gives exactly the sites and orders that it gives forwards, in the opposite sequence. With damage, each direction gives only right sites, and is then refused.
11. With landmarks, if the first block passes its own checksum but isn't the one that the stream was finished with, a count and every region are refused, before any site. Plain damage, to that block or anywhere else, stops only what rests on it.
12. With no limit set, no stream makes a reader find room for more than 10,000,000 haplotypes.
13. A region that gets past a bad read gives exactly the sites and orders that it would have given without it.

## Other rules
- Checked sites may be given before later damage is found. The call that unpacks a whole stream gives everything or nothing.
- A block's size has no checksum of its own. A checksum's one chance in four billion is accepted, in rules 3 and 8 too.
- Callers aren't forced to finish an Unpacker, or to read a region to its end.
- A reader's order is empty until it has given its first site, also in a region.
- A collection has fewer than 2^32 haplotypes. It may have none, and it may have no sites.
- Bytes after the end of a stream are refused, so that a second stream joined to the first isn't silently lost. If they're the rest of an older stream with landmarks, a count or a region only has rule 11 to go by.
- A damaged block size may be refused as truncated or malformed, since it hides where the checksum is.
- An Unpacker that has refused a stream goes on refusing it.
- An Unpacker's `finish` checks any sites that weren't taken, and drops them.
- Each site takes at least a byte, so a handful of haplotypes doesn't compress. At worst, a large site takes 1.5 bits for each allele.
- A spacing is obeyed however small it is, so rule 6 is for streams whose landmarks are far apart, or that have none.
- A region or a count may refuse damage to the last bytes of a stream with landmarks as truncated, since it looks like a cut.
- A range that the caller can't supply, or supplies at the wrong size, is refused as truncated.
- A region's `next` that fails loses no site. It can be called again after the caller's own failure or a refusal. It repeats a refusal as long as the bytes are the same, and carries on once they're right, with or without landmarks.
- With no landmarks, a garbled answer is refused when its block is reached, which may be some calls later. It costs one refusal.
- The caller's limit on haplotypes also applies to a count, to the spacing and to an empty region.
- A region past the end is a failure of its own, `PastTheEnd`, and not a case of `Refusal`. Backwards, it comes before any site, even without landmarks.
- One who unpacks in pieces may be given a stretch from a collection with the very same sites before it, and be refused afterwards. That's within rule 8.
- With no landmarks, a region may give the sites of a collection that overwrote the stream's start, and be refused afterwards. That's within rule 8 too. One who stops early should count first.
- Nothing checks a forged landmark against the sites. So a forger can make a region differ from `unpack`, and one direction from the other.
- A damaged header loses every site, and a lost byte loses those from its block on.
- A region read backwards asks only for bytes that it may ask for going forwards, though it may ask more than once.
- A region that's read until `next` returns none is refused for the same damage in either direction. Backwards, the refusal may come after all its sites, if none of them rests on the damage.
- On the sample collection of 100,000 haplotypes and 300,000 sites, at a spacing of 10,000, the last 1,000 sites come backwards in under half the time of unpacking everything.
