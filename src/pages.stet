// The invented machine's units. It has 32-bit words, and 4 GiB each of virtual and physical
// addresses. A page is a piece of virtual memory, and a frame is a piece of physical memory.

pub const bytes_per_page = 4096
pub const words_per_page = 1024
pub const max_pages = 1 << 20

pub type Page = Int where 0 <= it < max_pages
pub type Frame = Int where 0 <= it < max_pages
pub type PageCount = Int where 0 <= it <= max_pages
