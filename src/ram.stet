// Memory in which one word stands for all that a page holds. Pages are only ever moved whole, so
// that's enough to show one that was lost, stale or mixed up with another.
import ./visit { Visit }

// The checksum covers all that the visits have read.
pub data Ram { words: List<u32>, checksum: u64 = 0 }

pub fn Ram.new(pages: Size) -> Ram { Ram { words: List.filled(pages, 0) } }

pub inline fn Ram.visit(edit self, at: Int, visit: Visit) {
  @checksum = @checksum +% visit_word(edit @words[at], visit)
}

pub inline fn Ram.visit_all(edit self, visits: [Visit], place: fn(Size, Visit) -> Int) {
  var checksum = @checksum
  edit words = @words[..]
  for at, visit in visits {
    checksum = checksum +% visit_word(edit words[place(at, visit)], visit)
  }

  @checksum = checksum
}

// A store adds to the word, so no later store can hide the loss of an earlier one. Every visit then
// reads it, and this returns what that adds to the checksum.
inline fn visit_word(edit word: u32, visit: Visit) -> u64 {
  word = word +% visit.bits * (visit.bits % 2)
  u64(word ^ visit.bits)
}
