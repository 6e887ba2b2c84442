# Notes

## Open questions
- The ticket asks for "a new reason" for a region past the end, and also that existing callers need no change. A new case of `Refusal` would stop a caller's full `match` from compiling, so the reason is a failure of its own, `PastTheEnd`. Would you rather have it in `Refusal`?
- A stretch that's copied in from a collection with the very same sites before it makes the start of a sound stream. A region refuses it before giving any of its sites, but an Unpacker can't see ahead, so it gives them and refuses at the next block. Is that within rule 8? It's taken to be, as "checked sites may be given before later damage is found".

## Rules that must always hold
1. Every allele comes back, at its site and in its original row, however unrelated the plants are.
2. The order at any site is that of a slow sort of the rows by their earlier markers read backwards, with false first and ties in original order.
3. A stream that's cut short or fails a checksum is refused, and I'm never given a site from the damaged part. A region of a stream with landmarks isn't stopped by damage to the sites of a stretch that it doesn't touch.
4. No input crashes or hangs a reader, and every order given has each row exactly once, even with forged checksums.
5. Working memory grows with the haplotypes, and never with the sites, at any spacing, whether I pack, unpack or read a region.
6. A hundred thousand close kin take a fraction of a bit per marker, and a few thousand of their sites pack or unpack in seconds.
7. A region's sites, and the order after each, are exactly those that reading from the very start gives, whatever the spacing.
8. I'm never given a site or an order that rests on damaged bytes. That includes a stretch that was moved, or copied in from a different collection.
9. With no spacing, the bytes are exactly those that were written before there were landmarks.

## Other rules
- Checked sites may be given before later damage is found. The call that unpacks a whole stream gives everything or nothing.
- A block's size has no checksum of its own. A checksum's one chance in four billion is accepted, in rules 3 and 8 too.
- Callers aren't forced to finish an Unpacker, or to read a region to its end.
- A reader's order is empty until it has given its first site, also in a region.
- A collection has fewer than 2^32 haplotypes. It may have none, and it may have no sites.
- Bytes after the end of a stream are refused, so that a second stream joined to the first isn't silently lost.
- A damaged block size may be refused as truncated or malformed, since it hides where the checksum is.
- An Unpacker that has refused a stream goes on refusing it.
- An Unpacker's `finish` checks any sites that weren't taken, and drops them.
- Each site takes at least a byte, so a handful of haplotypes doesn't compress. At worst, a large site takes 1.5 bits for each allele.
- A spacing is obeyed however small it is, so rule 6 is for streams whose landmarks are far apart, or that have none.
- A region or a count may refuse damage to the last bytes of a stream with landmarks as truncated, since it looks like a cut.
- A range that the caller can't supply, or supplies at the wrong size, is refused as truncated.
- A region's `next` that fails loses no site. It can be called again after the caller's own failure, and repeats a refusal as long as the bytes are the same.
- The caller's limit on haplotypes also applies to a count, and to an empty region.
