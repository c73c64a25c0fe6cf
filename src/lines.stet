// Finds the last lines of a spool. A line ends with a newline, and an unfinished one counts too.
import io

const chunk_bytes = 64 << 10

// A number of lines, as the user wrote it.
pub data LineCount { count: Size }

pub LineCount is Shown {
  fn text(self) -> Text { "{@count}" }
}

pub LineCount is FromText {
  misfit = "has to be a whole number from 0 up"

  // No file has more lines than the largest Size, so any larger number means the same.
  fn read(text: Str) -> LineCount? { LineCount { count: try text.bytes.parse_size_clamped(10) } }
}

// Where the last `count` lines before `end` begin. It reads backward, and only as far as that.
pub fn start_of_last(spool: io.File, end: Size, count: Size) -> Size {
  if count == 0 or end == 0 { return end }

  // The last byte belongs to the last line, whether or not it's a newline.
  var unread = end - 1, wanted = count
  while unread > 0 {
    from = max(unread - chunk_bytes, 0)
    chunk = spool.read_exact(from, unread - from) else fail spool.error(:changed)
    for at, byte in reverse chunk {
      if byte == '\n' {
        if wanted == 1 { return from + at + 1 }
        wanted -= 1
      }
    }

    unread = from
  }

  0
}
