import ./proc_files { stat_line }

const sleeper = Sighting {
  id: ProcessId { pid: 77, start_time: 23115 },
  parent: 70,
  group: 71,
  session: 72,
  has_exited: false,
}

fn sighting_in(line: [u8]) -> Sighting? { StatLine(line).sighting() }

test "a process can't disguise itself by its name" (name: Text) {
  expect sighting_in(stat_line(name: name)) == sleeper
  expect sighting_in(stat_line(name: "{name}) Z 1 1 (")) == sleeper
}

test "a line that's cut short isn't read" {
  expect sighting_in(each("", "77 (sleep", "77 (sleep) S 70 71 72 0")) is none
}

test "a sighting needs no field after the start time" {
  expect sighting_in(stat_line().cut_bytes(" 4059136").0) == sleeper
}
