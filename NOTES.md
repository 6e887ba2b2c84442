# Notes

## Open questions
- SPEC.md asks both for working memory proportional to the haplotypes and for damaged input to be refused. A reader can't hold back a whole stream in that memory, so the streaming reader gives out each site once its block's checksum has passed, and refuses when it reaches the damage. The call that unpacks a whole stream gives everything or nothing.
- SPEC.md doesn't say which allele sorts first. Here false (0) comes before true (1).

## Rules that must always hold
1. Every allele comes back, at its site and in its original row, however unrelated the plants are.
2. The order at any site is that of a slow sort of the rows by their earlier markers read backwards, with ties in original order.
3. A stream that's cut short or fails a checksum is refused, and I'm never given a site from the damaged part.
4. No input crashes or hangs the reader.
5. Working memory grows with the haplotypes, and never with the sites.
6. A hundred thousand close kin take a fraction of a bit per marker, and a few thousand of their sites pack or unpack in seconds.

## Other rules
- A collection has fewer than 2^32 haplotypes. It may have none, and it may have no sites.
- Bytes after the end of a stream are refused, so that a second stream joined to the first isn't silently lost.
- A damaged block size may be refused as truncated or malformed, since it hides where the checksum is.
- An Unpacker that has refused a stream goes on refusing it.
- An Unpacker's `finish` checks any sites that weren't taken, and drops them. Its `order()` is empty until it has given a site.
- Each site takes at least a byte, so a handful of haplotypes doesn't compress. At worst, a large site takes 1.5 bits for each allele.
