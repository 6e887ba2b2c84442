# Notes

## Open questions
- SPEC.md asks both for working memory proportional to the haplotypes and for damaged input to be refused. A reader can't hold back a whole stream in that memory, so the streaming reader gives out each site once its block's checksum has passed, and refuses when it reaches the damage. The call that unpacks a whole stream gives everything or nothing.
- SPEC.md doesn't say which allele sorts first. Here false (0) comes before true (1).
- Should a block's size have a checksum of its own? A damaged size moves the block's checksum, which then passes about one time in four billion, and that's an exception to rule 3. For example, pack one haplotype with the 33 sites 101001000001001101010101000010100, and flip bit 3 of byte 12. An Unpacker gives a 34th site before it refuses the stream. Four more bytes a block would rule that out for any one changed byte, but would be a new format, with the old one still to be read.
- Should the compiler make callers finish an Unpacker? One who leaves out `finish` gets the first sites of a cut stream, and no refusal. `must finish` would prevent that, but every caller would have to finish or discard the Unpacker on each path that fails, so the README's own example would stop compiling.
- Should an Unpacker have an order before its first site? By rule 2 that's the original order, as a Packer's is, but an Unpacker's is empty. Giving it would mean making room for every row as soon as the header is read, even for a stream with no sites.

## Rules that must always hold
1. Every allele comes back, at its site and in its original row, however unrelated the plants are.
2. The order at any site is that of a slow sort of the rows by their earlier markers read backwards, with ties in original order.
3. A stream that's cut short or fails a checksum is refused, and I'm never given a site from the damaged part.
4. No input crashes or hangs the reader.
5. Working memory grows with the haplotypes, and never with the sites.
6. A hundred thousand close kin take a fraction of a bit per marker, and a few thousand of their sites pack or unpack in seconds.

## Other rules
- A collection has fewer than 2^32 haplotypes. It may have none, and it may have no sites.
- Bytes after the end of a stream are refused, so that a second stream joined to the first isn't silently lost.
- A damaged block size may be refused as truncated or malformed, since it hides where the checksum is.
- An Unpacker that has refused a stream goes on refusing it.
- An Unpacker's `finish` checks any sites that weren't taken, and drops them.
- Each site takes at least a byte, so a handful of haplotypes doesn't compress. At worst, a large site takes 1.5 bits for each allele.
