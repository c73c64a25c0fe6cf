// The SIZE of `--max-output`.
import big { Nat }

// It's kept exactly, since `status` shows even one that no file could reach.
pub data OutputLimit { bytes: Nat } where not bytes.is_zero()

pub OutputLimit is Shown {
  fn text(self) -> Text { @bytes.decimal() }
}

pub OutputLimit is FromText {
  misfit = "has to be a whole number from 1 up, with an optional K, M or G, as in 500M"

  fn read(text: Str) -> OutputLimit? {
    (digits, unit) = split_unit(text)
    count = try Nat.parse_decimal(digits, max_digits: digits.size)
    bytes = count.mul(Nat.from_u64(unit))
    if bytes.is_zero() { none } else { OutputLimit { bytes } }
  }
}

// Returns none if no file can be that large.
pub fn OutputLimit.file_size(self) -> Size? { Size.of(try @bytes.to_u64()) }

fn split_unit(text: Str) -> (Str, u64) {
  if text.strip_suffix("K") is some(digits) { return (digits, 1 << 10) }
  if text.strip_suffix("M") is some(digits) { return (digits, 1 << 20) }
  if text.strip_suffix("G") is some(digits) { return (digits, 1 << 30) }
  (text, 1)
}
