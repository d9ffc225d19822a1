// Memory in which one word stands for all that a page holds. Pages are only ever moved whole, so
// that's enough to show one that was lost, stale or mixed up with another.
import ./visit { Visit }

// The checksum covers all that the visits have read.
pub data Ram { words: List<u32>, checksum: u64 = 0 }

pub fn Ram.new(pages: Size) -> Ram { Ram { words: List.filled(pages, 0) } }

// A store adds to the word, so no later store can hide the loss of an earlier one. Every visit then
// reads it.
pub inline fn Ram.visit(edit self, at: Int, visit: Visit) {
  word = @words[at] +% if visit.access() is :store { visit.bits } else { 0 }
  @words[at] = word
  @checksum = @checksum +% u64(word ^ visit.bits)
}
