// Memory in which one word stands for all that a page holds. Pages are only ever moved whole, so
// that's enough to show one that was lost, stale or mixed up with another.
import ./visit { Visit }

// The checksum covers all that the visits have read.
pub data Ram { words: List<u32>, checksum: u64 = 0 }

pub fn Ram.new(pages: Size) -> Ram { Ram { words: List.filled(pages, 0) } }

// This is memory after a visit to one of its words. A load changes only the checksum.
pub spec fn Ram.after(self, at: Int, visit: Visit) -> Ram {
  if not (0 <= at < @words.size) { return self }

  word = if visit.access() is :store { @words[at] +% visit.bits } else { @words[at] }
  added = (u64(word) + 1) * (u64(visit.bits) + 1)
  Ram { words: @words.with_item_at(at, word), checksum: @checksum +% added }
}

// The same after the first `count` visits, each to the word that `places` has for it.
pub spec fn Ram.after_all(self, places: [Int], visits: [Visit], count: Int) -> Ram {
  require count <= places.size and count <= visits.size
  claim result.words.size == @words.size

  if count <= 0 { return self }
  @after_all(places, visits, count - 1).after(places[count - 1], visits[count - 1])
}

pub spec fn Ram.cleared(self, at: Int) -> Ram {
  if 0 <= at < @words.size { Ram { ..self, words: @words.with_item_at(at, 0) } } else { self }
}

// No visit can be left out unnoticed.
pub proof fn a_visit_shows(ram: Ram, at: Size, visit: Visit) {
  require at < ram.words.size
  claim ram.after(at, visit).checksum != ram.checksum
}

// Nor can one find the wrong word.
pub proof fn a_wrong_word_shows(ram: Ram, right: Size, wrong: Size, visit: Visit) {
  require right < ram.words.size, wrong < ram.words.size, ram.words[right] != ram.words[wrong]
  claim ram.after(wrong, visit).checksum != ram.after(right, visit).checksum
}

// If visits to two pages each find the other's word, the two errors don't cancel.
pub proof fn a_mix_up_shows(ram: Ram, a: Size, b: Size, first: Visit, second: Visit) {
  require a < ram.words.size, b < ram.words.size, ram.words[a] != ram.words[b]
  require first.page() != second.page()
  claim ram.after(b, first).after(a, second).checksum
    != ram.after(a, first).after(b, second).checksum

  // The visits misread by the same amount, unless a store wraps around, and have different weights.
  spec first_error = ram.after(b, first).words[b] - ram.after(a, first).words[a]
  spec second_error = ram.after(b, second).words[b] - ram.after(a, second).words[a]
  prove first_error != 0 and second_error != 0
  prove first_error == second_error or (first_error > 0) != (second_error > 0)
  prove first_error * (first.bits + 1) != second_error * (second.bits + 1)
}

pub inline fn Ram.visit(edit self, at: Int, visit: Visit) {
  claim self == (old self).after(at, visit)

  @checksum = @checksum +% visit_word(edit @words[at], visit)
}

pub inline fn Ram.visit_all(edit self, visits: [Visit], place: fn(Size, Visit) -> Int) {
  spec places = range_list(0, visits.size).map(at => place(at, visits[at]))
  claim self == (old self).after_all(places, visits, visits.size)

  var checksum = @checksum
  edit words = @words[..]
  for at, visit in visits {
    invariant words == (old self).after_all(places, visits, at).words
    invariant checksum == (old self).after_all(places, visits, at).checksum

    checksum = checksum +% visit_word(edit words[place(at, visit)], visit)
  }

  @checksum = checksum
}

// A store adds to the word, so no later store can hide the loss of an earlier one. Every visit then
// reads it, and this returns what that adds to the checksum. That's never 0, and as a product it
// depends on which page the word was found in.
inline fn visit_word(edit word: u32, visit: Visit) -> u64 {
  word = word +% visit.bits * (visit.bits % 2)
  (u64(word) + 1) * (u64(visit.bits) + 1)
}
