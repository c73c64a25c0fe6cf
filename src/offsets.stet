// A position in the spool, kept as a decimal number in a file of its own.
import error
import io

// What the file has in it. `save` writes this, and `load` gets the same offset back from it.
spec fn is_line_for(offset: Size, contents: [u8]) -> Bool { contents == "{offset}\n".bytes }

// Returns 0 if none has been saved.
pub fn load(folder: io.Folder, name: Str) -> Size {
  claim before io.Folder.read(from, file, _) { identical(from, folder) and file == name }
  claim every offset: Size {
    if any io.Folder.read(_, _, _) returned contents { is_line_for(offset, contents) } {
      succeeds and result == offset
    }
  }

  claim if succeeds {
    io.Folder.read returned _
      or (result == 0 and io.Folder.read failed io.Error { reason: :missing, .. })
  }

  saved = folder.read(name) catch io.Error { reason: :missing, .. } { return 0 }
  parse(saved) else fail error.other("{folder.name_of(name)} is damaged")
}

pub fn save(folder: io.Folder, name: Str, offset: Size) {
  claim before io.Folder.save(into, file, contents, _, is_durable) {
    identical(into, folder) and file == name and is_line_for(offset, contents) and is_durable
  }

  claim if succeeds { io.Folder.save returned _ }

  folder.save(name, "{offset}\n")
}

fn parse(saved: [u8]) -> Size? { Size.of(try (try saved.strip_suffix("\n")).to_int()) }
