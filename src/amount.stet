// An amount of memory, as a person types and reads it.
import settings
import ./pages { PageCount, bytes_per_page }

pub data Amount { pages: PageCount }

pub Amount is Shown {
  fn text(self) -> Text {
    kibibytes = @pages * bytes_per_page / 1024
    if kibibytes > 0 and kibibytes % 1024 == 0 { "{kibibytes / 1024}M" } else { "{kibibytes}K" }
  }
}

pub Amount is FromText {
  misfit = "must be a multiple of 4K up to 4G, such as 24M"

  fn read(text: Str) -> Amount? {
    bytes = try settings.SizeBase.binary.parse_size(text)
    if bytes % bytes_per_page != 0 { return none }
    Amount { pages: try PageCount.of(bytes / bytes_per_page) }
  }
}

test "an amount reads back as it prints" (amount: Amount) {
  expect Amount.read("{amount}") == amount
}

test "an amount is whole pages that the machine can address" {
  expect Amount.read("4G") == Amount { pages: 1 << 20 }
  expect Amount.read("1.5M") == Amount { pages: 384 }
  expect Amount.read(each("", "4097M", "5000", "-4K", "lots")) is none
}

test "a fraction of a byte over a whole page is refused" {
  expect Amount.read(each("4.0001K", "8.0000001M", "40001e-4K", "3.999996185302734376G")) is none
}
