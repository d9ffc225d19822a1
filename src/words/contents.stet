// All of the words in a machine's frames and its backing store.
import ../pages { PageCount, words_per_page }

type Offset = Int where 0 <= it < words_per_page

// A page of zeros takes no room until it's stored to, so a large machine only costs what it uses.
pub type PageWords { words: List<u32> }
  claim @words.size == 0 or @words.size == words_per_page

pub fn PageWords.zeros() -> PageWords { PageWords { words: [] } }

pub inline fn PageWords.get(self, offset: Offset) -> u32 {
  if @words.is_empty() { 0 } else { @words[offset] }
}

pub inline fn PageWords.set(edit self, offset: Offset, value: u32) {
  claim every other: Offset {
    @get(other) == if other == offset { value } else { (old self).get(other) }
  }

  if @words.is_empty() { @words = List.filled(words_per_page, 0) }
  @words[offset] = value
}

pub data Contents { frames: List<PageWords>, backing_store: List<PageWords> }

pub fn Contents.new(frames: PageCount, pages: PageCount) -> Contents {
  Contents {
    frames: List.filled(frames, PageWords.zeros()),
    backing_store: List.filled(pages, PageWords.zeros()),
  }
}
