// How the frames are used over a run. Each field counts frames, summed over all of the samples.
import ./allocator { Allocator }
import ./pages { PageSize }

pub data Usage {
  frames: Int = 0,
  in_superpages: Int = 0,
  idle: Int = 0,  // reserved for a page that hasn't been touched: internal fragmentation
  free: Int = 0,
  scattered: Int = 0,  // free, but outside any whole 1 MiB block: external fragmentation
}

pub fn Usage.resident(self) -> Int { @frames - @idle - @free }

pub fn Usage.add_sample(edit self, frames: Int, in_superpages: Int, allocator: Allocator) {
  free = allocator.buddy.free_frames()
  @frames += frames
  @in_superpages += in_superpages
  @idle += allocator.idle_frames()
  @free += free
  @scattered += free - allocator.buddy.free_frames(at_least: PageSize.large.order)
}
