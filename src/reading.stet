// Prints a run's spooled output. A bookmark is a folder in the run's bookmarks/, which holds the
// offset of the first byte that hasn't been printed under that name.
import error
import io
import ./lines
import ./offsets
import ./runs { Run }
import ./states { State }

pub type BookmarkName = Text where is_file_name(it), "has to be a name with no slash"

// Where the user asked a read or a follow to begin.
pub type Start = beginning | last_lines(Size) | bookmark(BookmarkName)

// Nobody else can use the bookmark until this is dropped.
pub type Turn { pub readonly bookmark: io.Folder, _lock: io.Lock }

pub const offset_file = "offset"
const chunk_bytes = 256 << 10

// Long enough for an ordinary read to finish, but not for one that's stuck on a dead terminal.
const turn_wait = 5s

fn is_file_name(name: Str) -> Bool { not name.contains("/") and name is not "" | "." | ".." }

// Each piece that has been read agrees with `contents`. Unlike `io.holds`, this is still true if
// the spool grows meanwhile, as a running job's does.
pub spec fn spool_holds(contents: [u8]) -> Bool {
  every io.File.read_exact(_, at, size) returned piece {
    if piece is some(bytes) {
      0 <= at <= at + size <= contents.size and bytes == contents[at..at + size]
    }
  }
}

pub spec fn has_printed(contents: [u8], start: Size, end: Size) -> Bool {
  if start == end {
    io.printed() == contents[..0]
  } else {
    start < end <= contents.size and io.printed() == contents[start..end]
  }
}

pub fn print_from(run: Run, start: Start) {
  match start {
    :beginning => print_all(run)
    :last_lines(count) => print_last(run, count)
    :bookmark(name) => print_onward(run, name)
  }
}

pub spec fn was_printed_from(start: Start) -> Bool {
  match start {
    :beginning => print_all returned _
    :last_lines(asked) => print_last(count: asked) returned _
    :bookmark(asked) => print_onward(name: asked) returned _
  }
}

fn print_all(run: Run) {
  // It prints all that can be read of the run's spool, and moves no bookmark.
  claim before io.File.read_exact(file, _, _) { run.has_opened(runs.spool_file, file) }
  claim before readable_end(_, _, state) { last Run.state returned seen and seen == state }
  claim every contents: List<u8> {
    if succeeds and spool_holds(contents) {
      last readable_end returned end and has_printed(contents, 0, end)
    }
  }

  claim never uses files except [files.read, io.File.lock, io.Folder.sync]

  spool = run.folder.open(runs.spool_file)
  print_range(spool, 0, readable_end(run, spool, run.state()))
}

fn print_last(run: Run, count: Size) {
  // It prints the last lines of what `print_all` would, and moves no bookmark.
  claim before io.File.read_exact(file, _, _) { run.has_opened(runs.spool_file, file) }
  claim before readable_end(_, _, state) { last Run.state returned seen and seen == state }
  claim every contents: List<u8> {
    if succeeds and spool_holds(contents) {
      last readable_end returned end
        and last lines.start_of_last returned start
        and has_printed(contents, start, end)
        and if end <= contents.size { lines.are_last_lines(contents, start, end, count) }
    }
  }

  claim never uses files except [files.read, io.File.lock, io.Folder.sync]

  spool = run.folder.open(runs.spool_file)
  end = readable_end(run, spool, run.state())
  print_range(spool, lines.start_of_last(spool, end, count), end)
}

pub spec fn is_bookmark(run: Run, name: BookmarkName, folder: io.Folder, file: Str) -> Bool {
  file == offset_file and any io.Folder.subfolder(parent, path) returned opened {
    identical(parent, run.folder) and path == "bookmarks/{name}" and identical(opened, folder)
  }
}

fn print_onward(run: Run, name: BookmarkName) {
  // It prints all that's waiting in the run's spool, and moves the bookmark past just that.
  claim before io.File.read_exact(file, _, _) { run.has_opened(runs.spool_file, file) }
  claim before readable_end(_, _, state) { last Run.state returned seen and seen == state }
  claim every contents: List<u8> {
    if succeeds and spool_holds(contents) {
      last load_bookmark returned from
        and last readable_end returned to
        and has_printed(contents, from, max(from, to))
        and (from >= to or last offsets.save(offset: to) returned _)
    }
  }

  // Every read under this name loads and saves the same file.
  claim if succeeds {
    any offsets.load(folder, file) returned offset {
      is_bookmark(run, name, folder, file) and last load_bookmark returned offset
    }
  }

  claim before offsets.save(folder, file, _) { is_bookmark(run, name, folder, file) }
  claim never uses offsets.save except [advance]
  claim never uses files except [
    files.read,
    io.File.lock,
    io.Folder.lock,
    io.Folder.sync,
    io.Folder.make_folders,
    offsets.save,
  ]

  // Bytes that a power failure could still take away are never marked as read.
  claim before advance(_, _, _, end) { last readable_end returned size and size == end }
  claim before readable_end(_, _, _) { not sync_spool called }
  claim before advance(_, _, _, _) {
    sync_spool returned _ and io.Folder.sync(path: runs.spool_file) returned _
  }

  // The read begins exactly where the bookmark was.
  claim before advance(_, _, start, _) { last load_bookmark returned offset and offset == start }

  turn = take_turn(run, name)
  start = load_bookmark(turn.bookmark)
  spool = run.folder.open(runs.spool_file)
  end = readable_end(run, spool, run.state())
  if start > spool.size() {
    fail error.other("{spool.name} has been cut short of the bookmark {name}")
  }

  // A bookmark is past `end` if it was moved before a power failure, which has lowered that.
  if start >= end { return }
  sync_spool(run)
  advance(turn.bookmark, spool, start, end)
}

pub fn take_turn(run: Run, name: BookmarkName) -> Turn {
  run.folder.make_folders("bookmarks/{name}")
  bookmark = run.folder.subfolder("bookmarks/{name}")
  lock = bookmark.lock(turn_wait) catch io.Error { reason: :busy, .. } {
    fail error.other("another read is using the bookmark {name}")
  }

  Turn { bookmark, _lock: lock }
}

// Fails if the spool has been cut, so that a part isn't taken for the whole.
pub fn readable_end(run: Run, spool: io.File, state: State) -> Size {
  claim if succeeds {
    match state {
      :finished(ending) => result == ending.output_bytes
      :lost => any offsets.load(folder, file) returned synced {
        identical(folder, run.folder) and file == runs.synced_file and result == synced
      }
      else => any io.File.size(file) returned written {
        run.has_opened(runs.spool_file, file) and result == written
      }
    }
  }

  end = run.spooled_bytes(state)
  size = spool.size()
  if size < end {
    fail error.other("{spool.name} is damaged: it once had {end} bytes")
  }

  if state is :lost and size > end {
    Log.line(
      "later: what follows byte {end} of {spool.name} may not have survived the restart, and is left out"
    )
  }

  end
}

pub fn sync_spool(run: Run) { run.folder.sync(runs.spool_file) }

fn advance(bookmark: io.Folder, spool: io.File, start: Size, end: Size) {
  require start <= end

  // The bookmark only ever moves past bytes that have been printed, each once and in order.
  claim before offsets.save(_, _, offset) {
    every contents: List<u8> {
      if spool_holds(contents) { has_printed(contents, start, offset) }
    }
  }

  claim if succeeds { offsets.save(offset: end) returned _ }

  print_range(spool, start, end)
  offsets.save(bookmark, offset_file, end)
}

pub fn print_range(spool: io.File, start: Size, end: Size) {
  require start <= end
  claim never uses files except [files.read]
  claim every contents: List<u8> {
    if succeeds and spool_holds(contents) { has_printed(contents, start, end) }
  }

  var at = start
  while at < end {
    invariant every contents: List<u8> {
      if spool_holds(contents) { has_printed(contents, start, at) }
    }

    chunk = spool.read_exact(at, min(end - at, chunk_bytes)) else fail spool.error(:changed)
    io.write_stdout(chunk)
    at += chunk.size
  }
}

pub fn load_bookmark(bookmark: io.Folder) -> Size { offsets.load(bookmark, offset_file) }
