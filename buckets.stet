// Maps keys to equal buckets that can leave and return, without a ring or a table of keys.

pub module
