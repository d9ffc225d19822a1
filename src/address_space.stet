// The regions of virtual memory that programs have asked for. A page of any size lies wholly inside
// one region, so the regions decide where superpages are possible.
import ./pages { Extent, Page, PageCount, PageSize }

// The gaps between regions are none. The machines all share one list.
pub type AddressSpace { largest_sizes: Frozen<List<PageSize?>> }

pub fn AddressSpace.new() -> AddressSpace { AddressSpace { largest_sizes: Frozen.of([]) } }

pub fn AddressSpace.pages(self) -> Size { @largest_sizes.value.size }

// Adds a region, aligned for the largest page that fits in it, and returns its first page.
pub fn AddressSpace.add_region(edit self, pages: PageCount) -> Page {
  require pages > 0

  alignment = largest_where(size => size.pages <= pages)
  first = @pages().round_up(alignment.pages)
  end = first + pages
  @largest_sizes.edit_value((edit sizes) => {
    sizes.grow_to(first, none)
    for page in first..end {
      sizes.push(largest_where(size => {
        extent = Extent.around(page, size)
        first <= extent.first() and extent.end() <= end
      }))
    }
  })

  first
}

// Returns the largest page that may hold this one.
pub fn AddressSpace.largest_size(self, page: Page) -> PageSize {
  @largest_sizes.value[page] else panic("programs stay inside their regions")
}

fn largest_where(fits: fn(PageSize) -> Bool) -> PageSize {
  if fits(:large) { :large } else if fits(:medium) { :medium } else { :small }
}
