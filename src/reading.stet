// Prints a run's spooled output. A bookmark is a folder in the run's bookmarks/, which holds the
// offset of the first byte that hasn't been printed under that name.
import error
import io
import ./runs { Run }

pub type BookmarkName = Text where is_file_name(it), "has to be a name with no slash"

const offset_file = "offset"
const chunk_bytes = 256 << 10

// Long enough for an ordinary read to finish, but not for one that's stuck on a dead terminal.
const turn_wait = 5s

fn is_file_name(name: Str) -> Bool { not name.contains("/") and name is not "" | "." | ".." }

pub fn print_all(run: Run) {
  spool = run.open_spool()
  print_range(spool, 0, spool.size())
}

pub fn print_onward(run: Run, name: BookmarkName) {
  // Bytes that a power failure could still take away are never marked as read.
  claim before advance(_, _, _, end) { last io.File.size returned size and size == end }
  claim before advance(_, _, start, _) { last load_offset returned offset and offset == start }
  claim before io.Folder.sync(_, _) { io.File.size called }
  claim before advance(_, _, _, _) { io.Folder.sync returned _ }

  run.folder.make_folders("bookmarks/{name}")
  bookmark = run.folder.subfolder("bookmarks/{name}")
  _turn = bookmark.lock(turn_wait) catch io.Error { reason: :busy, .. } {
    fail error.other("another read is using the bookmark {name}")
  }

  start = load_offset(bookmark)
  spool = run.open_spool()
  end = spool.size()
  if start > end {
    fail error.other("{spool.name} has been cut short of the bookmark {name}")
  }

  if start == end { return }
  run.folder.sync(runs.spool_file)
  advance(bookmark, spool, start, end)
}

fn advance(bookmark: io.Folder, spool: io.File, start: Size, end: Size) {
  require start <= end

  // The bookmark only ever moves past bytes that have been printed, each once and in order.
  claim before save_offset(_, offset) {
    every contents: List<u8> {
      if io.holds(spool.name, contents) and offset <= contents.size {
        start <= offset and io.printed() == contents[start..offset]
      }
    }
  }

  claim if succeeds { save_offset(offset: end) returned _ }

  print_range(spool, start, end)
  save_offset(bookmark, end)
}

fn print_range(spool: io.File, start: Size, end: Size) {
  require start <= end
  claim never uses files except [files.read]
  claim every contents: List<u8> {
    if succeeds and io.holds(spool.name, contents) and end <= contents.size {
      io.printed() == contents[start..end]
    }
  }

  var at = start
  while at < end {
    invariant start <= at <= end
    invariant every contents: List<u8> {
      if io.holds(spool.name, contents) and end <= contents.size {
        io.printed() == contents[start..at]
      }
    }

    chunk = spool.read_exact(at, min(end - at, chunk_bytes)) else fail spool.error(:changed)
    io.write_stdout(chunk)
    at += chunk.size
  }
}

// A new bookmark is at the beginning.
fn load_offset(bookmark: io.Folder) -> Size {
  saved = bookmark.read(offset_file) catch io.Error { reason: :missing, .. } { return 0 }
  parse_offset(saved) else fail error.other("{bookmark.name_of(offset_file)} is damaged")
}

fn parse_offset(saved: [u8]) -> Size? { Size.of(try (try saved.strip_suffix("\n")).to_int()) }

fn save_offset(bookmark: io.Folder, offset: Size) { bookmark.save(offset_file, "{offset}\n") }
