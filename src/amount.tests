type Power = Int where 0 <= it <= 3

test "in any unit, an amount reads only if it's exact" (amount: Amount, power: Power) {
  // Dividing by 1,024 takes ten more decimal places, and there are six to spare.
  unit = ["", "K", " MiB", "gb"][power]
  places = 10 * power + 6
  var byte = i128(1_000_000)
  for _ in 0..power { byte = byte * 10_000_000_000 / 1024 }
  exact = byte * i128(amount.pages * bytes_per_page)
  for spelling in spellings(exact, places) { expect Amount.read("{spelling}{unit}") == amount }

  // These are wrong in one place, by anything up to most of a page.
  var error = i128(1)
  while error < byte * bytes_per_page {
    for spelling in spellings(exact + error, places) + spellings((exact - error).abs(), places) {
      expect Amount.read("{spelling}{unit}") is none
    }

    error *= 10
  }
}

// Writes a number that has this many decimal places, with a point and with an exponent.
fn spellings(scaled: i128, places: Size) -> List<Text> {
  digits = "{scaled}".pad_start(places + 1, '0')
  point = digits.size - places
  ["{digits[..point]}.{digits[point..]}", ".{digits}e{point}", "{scaled}e-{places}"]
}

test "a size that's too short to hide a fraction of a byte reads as the library has it" {
  pieces: [Str] = ["", "0", "4", ".", "e", "-", "+", " ", "K"]
  for number in 0..pieces.size.pow(5) {
    text = List.filled_by(5, at => pieces[number / pieces.size.pow(at) % pieces.size]).join("")
    bytes = settings.SizeBase.binary.parse_size(text) else continue
    is_whole = bytes % bytes_per_page == 0 and bytes <= 1 << 32
    expect Amount.read(text)?.pages == if is_whole { bytes / bytes_per_page } else { none }
  }
}
