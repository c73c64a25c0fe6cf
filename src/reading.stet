// Prints a run's spooled output. A bookmark is a folder in the run's bookmarks/, which holds the
// offset of the first byte that hasn't been printed under that name.
import error
import io
import ./offsets
import ./runs { Run }

pub type BookmarkName = Text where is_file_name(it), "has to be a name with no slash"

const offset_file = "offset"
const chunk_bytes = 256 << 10

// Long enough for an ordinary read to finish, but not for one that's stuck on a dead terminal.
const turn_wait = 5s

fn is_file_name(name: Str) -> Bool { not name.contains("/") and name is not "" | "." | ".." }

pub fn print_all(run: Run) {
  spool = run.folder.open(runs.spool_file)
  print_range(spool, 0, readable_end(run, spool))
}

pub fn print_onward(run: Run, name: BookmarkName) {
  // Bytes that a power failure could still take away are never marked as read.
  claim before advance(_, _, _, end) { last readable_end returned size and size == end }
  claim before readable_end(_, _) { not sync_spool called }
  claim before advance(_, _, _, _) { sync_spool returned _ }

  // The read begins exactly where the bookmark was.
  claim before advance(_, _, start, _) { last load_bookmark returned offset and offset == start }

  run.folder.make_folders("bookmarks/{name}")
  bookmark = run.folder.subfolder("bookmarks/{name}")
  _turn = bookmark.lock(turn_wait) catch io.Error { reason: :busy, .. } {
    fail error.other("another read is using the bookmark {name}")
  }

  start = load_bookmark(bookmark)
  spool = run.folder.open(runs.spool_file)
  end = readable_end(run, spool)
  if start > spool.size() {
    fail error.other("{spool.name} has been cut short of the bookmark {name}")
  }

  // A bookmark is past `end` if it was moved before a power failure, which has lowered that.
  if start >= end { return }
  sync_spool(run)
  advance(bookmark, spool, start, end)
}

// Fails if the spool has been cut, so that a part isn't taken for the whole.
fn readable_end(run: Run, spool: io.File) -> Size {
  state = run.state()
  end = run.spooled_bytes(state)
  size = spool.size()
  if size < end {
    fail error.other("{spool.name} is damaged: it once had {end} bytes")
  }

  if state is :lost and size > end {
    Log.line(
      "later: what follows byte {end} of {spool.name} may not have survived the restart, and is left out"
    )
  }

  end
}

fn sync_spool(run: Run) { run.folder.sync(runs.spool_file) }

fn advance(bookmark: io.Folder, spool: io.File, start: Size, end: Size) {
  require start <= end

  // The bookmark only ever moves past bytes that have been printed, each once and in order.
  claim before offsets.save(_, _, offset) {
    every contents: List<u8> {
      if io.holds(spool.name, contents) and offset <= contents.size {
        start <= offset and io.printed() == contents[start..offset]
      }
    }
  }

  claim if succeeds { offsets.save(offset: end) returned _ }

  print_range(spool, start, end)
  offsets.save(bookmark, offset_file, end)
}

fn print_range(spool: io.File, start: Size, end: Size) {
  require start <= end
  claim never uses files except [files.read]
  claim every contents: List<u8> {
    if succeeds and io.holds(spool.name, contents) and end <= contents.size {
      io.printed() == contents[start..end]
    }
  }

  var at = start
  while at < end {
    invariant start <= at <= end
    invariant every contents: List<u8> {
      if io.holds(spool.name, contents) and end <= contents.size {
        io.printed() == contents[start..at]
      }
    }

    chunk = spool.read_exact(at, min(end - at, chunk_bytes)) else fail spool.error(:changed)
    io.write_stdout(chunk)
    at += chunk.size
  }
}

fn load_bookmark(bookmark: io.Folder) -> Size { offsets.load(bookmark, offset_file) }
