# Buckets That Come and Go

A Stet package that maps keys to equal buckets without a ring or a key table, remembering only
removals so that any bucket can leave and later return.
