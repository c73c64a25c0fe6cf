// A position in the spool, kept as a decimal number in a file of its own.
import error
import io

// Returns 0 if none has been saved.
pub fn load(folder: io.Folder, name: Str) -> Size {
  saved = folder.read(name) catch io.Error { reason: :missing, .. } { return 0 }
  parse(saved) else fail error.other("{folder.name_of(name)} is damaged")
}

pub fn save(folder: io.Folder, name: Str, offset: Size) { folder.save(name, "{offset}\n") }

fn parse(saved: [u8]) -> Size? { Size.of(try (try saved.strip_suffix("\n")).to_int()) }
