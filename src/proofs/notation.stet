// Lemmas about reading and writing notation.
part of notation

proof fn refusal_is_final(codes: [Int], end: Int) {
  require 0 <= end <= codes.size
  claim if reading(codes[..end]) is none { reading(codes) is none }

  if end < codes.size { refusal_is_final(codes[..codes.size - 1], end) }
}
