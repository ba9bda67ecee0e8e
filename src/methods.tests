// Well-known methods, for the tests of the whole command.

pub const plain_bob_doubles = "5.1.5.1.5,125"
pub const plain_bob_minor = "x16x16x16,12"
pub const plain_bob_triples = "7.1.7.1.7.1.7,127"
pub const plain_bob_major = "x18x18x18x18,12"
pub const grandsire_doubles = "3,1.5.1.5.1"
pub const grandsire_triples = "3,1.7.1.7.1.7.1"
pub const stedman_triples = "3.1.7.3.1.3,1"
pub const cambridge_major = "x38x14x1258x36x14x58x16x78,12"
pub const bristol_major = "x58x14.58x58.36.14x14.58x14x18,18"
