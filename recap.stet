// Fills a record of the caller's own from the shorthand of a fixture recap.

pub module
must be proved
