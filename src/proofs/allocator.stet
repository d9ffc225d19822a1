// What's true while reservations are being broken up.
part of allocator

// Says whether the same pages have the same frames, and no other page has become reserved.
spec fn Allocator.has_only_split(self, before: Allocator) -> Bool {
  every page: Page {
    @placements.is_filled(page) == before.placements.is_filled(page)
      and @frame_of(page) == before.frame_of(page)
      and (@placements.reserved_size(page) is none
        or before.placements.reserved_size(page) is not none)
  }
}

// Breaking up a reservation leaves a free frame, or else a smaller reservation.
spec fn Allocator.has_gained_from(self, size: PageSize) -> Bool {
  not @buddy.has_nothing() or (size is :large and @reserves(:medium))
}

spec fn Allocator.reserves(self, size: PageSize) -> Bool {
  any page: Page { @placements.reserved_size(page) == size }
}

// The reservation is gone, and its first `done` pages' parts have been freed or reserved again.
spec fn is_split_to(
  placements: Placements,
  buddy: Buddy,
  before: Allocator,
  extent: Extent,
  first_frame: Int,
  done: Int,
) -> Bool {
  (every page: Page {
    extent.has(page) or placements.agrees(before.placements, page)
  })
    and (every page: Page {
      if extent.has(page) {
        frame = first_frame + page - extent.first()
        is_done = page < extent.first() + done
        placements.is_filled(page) == before.placements.is_filled(page)
          and match placements.reserved_size(page) {
            some(size) => is_done
              and size is :medium
              and extent.size is :large
              and placements.is_partly_filled(Extent.around(page, size))
            none => true
          }
          and match placements.frame_for(page) {
            some(kept) => kept == frame and not buddy.is_free(frame)
            none => buddy.is_free(frame) == is_done
          }
      }
    })
    and every frame: Frame {
      first_frame <= frame < first_frame + extent.size.pages
        or buddy.is_free(frame) == before.buddy.is_free(frame)
    }
}
