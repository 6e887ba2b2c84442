# haplopack
Compresses a seed bank's haplotypes with the positional Burrows-Wheeler transform.
