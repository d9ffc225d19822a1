fn clean(first_frame: Frame) -> Entry { Entry { first_frame, referenced: false, dirty: false } }

test "an entry maps just the pages of its extent" {
  size = each(PageSize.all)
  var tables = PageTables.new(700)
  tables.set(Extent.around(256, size), clean(512))
  for page in 0..800 {
    expect tables.frame_of(page) == if 256 <= page < 256 + size.pages { page + 256 } else { none }
  }
}

test "a superpage replaces the entries of its pages" {
  var tables = PageTables.new(256)
  tables.set(Extent.around(17, :small), clean(3))
  tables.set(Extent.around(17, :medium), clean(32))
  expect tables.frame_of(17) == 33
  tables.set(Extent.around(17, :large), clean(256))
  expect tables.frame_of(17) == 273
}

test "a split leaves small pages on the same frames, and nothing stale" {
  var tables = PageTables.new(512)
  tables.set(Extent.around(300, :medium), clean(32))
  large = Mapping { extent: Extent.around(300, :large), entry: Entry { ..clean(0), dirty: true } }
  tables.set(large.extent, large.entry)
  tables.split(300)
  expect tables.walk(255) is none
  for page in 256..512 {
    entry = Entry { ..clean(page - 256), dirty: true }
    expect tables.walk(page) == Mapping { extent: Extent.around(page, :small), entry }
  }
}
