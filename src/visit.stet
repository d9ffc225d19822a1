// A visit stands for one or more of the workload's accesses to a page.
import ./pages { Page }

pub type Access = load | store

pub type Visit { pub readonly bits: u32 }

// It's a store if any of its accesses is.
pub inline fn Visit.new(page: Page, access: Access) -> Visit {
  Visit { bits: u32(256 * page + Int(access is :store)) }
}

pub inline fn Visit.page(self) -> Page { Int(@bits / 256) }

pub inline fn Visit.access(self) -> Access {
  if @bits % 2 == 1 { :store } else { :load }
}
