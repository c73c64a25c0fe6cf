// Writes /proc's files, for tests.

// A whole line, as Linux writes it.
pub fn stat_line(
  pid: Int = 77,
  name: Str = "sleep",
  state: Str = "S",
  parent: Int = 70,
  group: Int = 71,
  session: Int = 72,
  thread_count: Int = 1,
  start_time: Int = 23115,
  memory: Int = 4059136,
  code_start: Int = 9433,
  signal_mask: Int = 0,
) -> List<u8> {
  concat([
    "{pid} ({name}) {state} {parent} {group} {session} 0 -1 4194304 421 0 1 0 0 0 0 0 20 0 ",
    "{thread_count} 0 {start_time} {memory} 729 18446744073709551615 {code_start} 9500 1407 0 0 0 ",
    "{signal_mask} 0 0 1 0 0 17 1 0 0 0 0 0 9600 9700 9800 1410 1420 1420 1490 0\n",
  ])
}

// A command line or a list of variables, where each | stands for the zero that ends an item.
pub fn zero_separated(items: Str) -> List<u8> {
  items.bytes.map(byte => if byte == '|' { 0 } else { byte })
}
