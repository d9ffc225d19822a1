// An amount of memory, as a person types and reads it.
import decimal
import settings
import ./pages { PageCount, bytes_per_page }

pub data Amount { pages: PageCount }

pub Amount is Shown {
  fn text(self) -> Text {
    kibibytes = @pages * bytes_per_page / 1024
    if kibibytes > 0 and kibibytes % 1024 == 0 { "{kibibytes / 1024}M" } else { "{kibibytes}K" }
  }
}

pub Amount is FromText {
  misfit = "must be a multiple of 4K up to 4G, such as 24M"

  fn read(text: Str) -> Amount? {
    bytes = try exact_bytes(text)
    if bytes % bytes_per_page != 0 { return none }
    Amount { pages: try PageCount.of(bytes / bytes_per_page) }
  }
}

const unit_characters = ascii_set_where(c => c is not '0'..='9' | '.')

// Returns none unless the size is a whole number of bytes. parse_size would drop a fraction of one,
// so it only reads the unit.
fn exact_bytes(size: Str) -> Int? {
  if size.get(0) is some('+' | '-') { return none }
  number = size.trim_end_chars(unit_characters)
  unit = try settings.SizeBase.binary.parse_size("1{size[number.size..]}")
  (digits, exponent) = (try decimal.split(number)).significant()
  if digits.is_empty() { return 0 }

  significand = i128.parse(digits) catch _ { return none }
  var bytes = try significand.checked_mul(unit)
  for _ in 0..exponent { bytes = try bytes.checked_mul(10) }
  for _ in exponent..0 {
    if bytes % 10 != 0 { return none }
    bytes /= 10
  }

  Int.of(bytes)
}

test "an amount reads back as it prints" (amount: Amount) {
  expect Amount.read("{amount}") == amount
}

test "an amount is whole pages that the machine can address" {
  expect Amount.read("4G") == Amount { pages: 1 << 20 }
  expect Amount.read("1.5M") == Amount { pages: 384 }
  expect Amount.read(each("", "4097M", "5000", "-4K", "+4K", "4e999999999999", "lots")) is none
}

test "a fraction of a byte over a whole page is refused" {
  expect Amount.read(each("4.0001K", "8.0000001M", "40001e-4K", "3.999996185302734376G")) is none
}

test "an exact amount can be written in many ways" {
  text =
    each("4.000K", "0.00390625M", "4096", "4096.0B", "4096 ", "4.K", "4 kb", "40E-1K", "4.096e+3")
  expect Amount.read(text) == Amount { pages: 1 }
  expect Amount.read("24MiB") == Amount { pages: 6144 }
  expect Amount.read("9240000000000000000e-16K") == Amount { pages: 231 }
  expect Amount.read(".0e1") == Amount { pages: 0 }
}
