// Finds the last lines of a spool. A line ends with a newline, and an unfinished one counts too.
import io
import ./reading

const chunk_bytes = 64 << 10

// A number of lines, as the user wrote it.
pub data LineCount { count: Size }

pub LineCount is Shown {
  fn text(self) -> Text { "{@count}" }
}

pub LineCount is FromText {
  misfit = "has to be a whole number from 0 up"

  // No file has more lines than the largest Size, so any larger number means the same.
  fn read(text: Str) -> LineCount? { LineCount { count: try text.bytes.parse_size_clamped(10) } }
}

spec fn newlines(bytes: [u8]) -> Int { bytes.count(byte => byte == '\n') }

spec fn count_lines(bytes: [u8]) -> Int {
  if bytes.is_empty() or bytes[bytes.size - 1] == '\n' {
    newlines(bytes)
  } else {
    newlines(bytes) + 1
  }
}

// From `start` to `end` there are `count` whole lines, or else fewer, and those are all there are.
pub spec fn are_last_lines(contents: [u8], start: Size, end: Size, count: Size) -> Bool {
  start <= end <= contents.size
    and if start == 0 {
      count_lines(contents[..end]) <= count
    } else {
      count_lines(contents[start..end]) == count and (start == end or contents[start - 1] == '\n')
    }
}

// Where the last `count` lines before `end` begin. It reads backward, and only as far as that.
pub fn start_of_last(spool: io.File, end: Size, count: Size) -> Size {
  claim if succeeds { result <= end }
  claim every contents: List<u8> {
    if succeeds and reading.spool_holds(contents) and end <= contents.size {
      are_last_lines(contents, result, end, count)
    }
  }

  if count == 0 or end == 0 { return end }

  // The last byte belongs to the last line, whether or not it's a newline.
  var unread = end - 1, wanted = count
  while unread > 0 {
    invariant 0 <= unread < end and 1 <= wanted <= count
    invariant every contents: List<u8> {
      if reading.spool_holds(contents) and end <= contents.size {
        newlines(contents[unread..end - 1]) == count - wanted
      }
    }

    from = max(unread - chunk_bytes, 0)
    chunk = spool.read_exact(from, unread - from) else fail spool.error(:changed)
    spec wanted_before = wanted
    for at, byte in reverse chunk {
      invariant wanted >= 1 and newlines(chunk[at..]) == wanted_before - wanted

      if byte == '\n' {
        if wanted == 1 { return from + at + 1 }
        wanted -= 1
      }
    }

    unread = from
  }

  0
}
