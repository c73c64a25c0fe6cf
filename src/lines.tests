import system { FakeDisk }

with Fs, Disk, FileInfo, FileControl = FakeDisk.new()

fn spool_of(contents: [u8]) -> io.File {
  Fs.files["output"] = copy contents
  io.open("output")
}

fn last_lines(text: Str, count: Size) -> Text {
  copy text[start_of_last(spool_of(text), text.size, count)..]
}

test "a line ends with a newline, and an unfinished one counts" {
  expect last_lines("a\nb\n", 1) == "b\n"
  expect last_lines("a\nb", 1) == "b"
  expect last_lines("a\n\n\n", 2) == "\n\n"
  expect last_lines("a\r\nb\rc", 1) == "b\rc"
  expect last_lines("\na", each(2, 3)) == "\na"
  expect last_lines("a\nb", 0) == ""
  expect last_lines("", 1) == ""
}

// The long ones put newlines on either side of a chunk's edge.
table Width   | bytes: Size {
  empty       | 0
  short       | 1
  almost_full | chunk_bytes - 2
  full        | chunk_bytes - 1
  overfull    | chunk_bytes
}

type Widths = List<Width> where it.size <= 5

test "it finds the last lines of any spool" (widths: Widths, unfinished: Width) {
  var lines: List<Text> = widths.map(width => "{"x".repeat(width.bytes)}\n")
  if unfinished is not :empty { lines.push("x".repeat(unfinished.bytes)) }
  end = lines.sum(line => line.size)

  // What was spooled after the end doesn't count.
  spool = spool_of("{lines.join("")}more\nlines\n")
  for count in 0..=lines.size + 1 {
    expect start_of_last(spool, end, count) == end - lines.last_items(count).sum(line => line.size)
  }
}

test "a short last line takes one chunk, however long the spool is" {
  expect last_lines("a\n".repeat(4 * chunk_bytes), 1) == "a\n"
  expect Disk.read_at.calls.size == 1
}

expect LineCount.read("007")?.count == 7
expect LineCount.read("99999999999999999999999")?.count == Size.largest()
