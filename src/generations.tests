import ./records { ProcessId }

type Few = Int where 1 <= it <= 6

fn sighting(pid: Int, parent: Int, group: Int) -> Sighting {
  Sighting { id: ProcessId { pid, start_time: 1 }, parent, group, session: 2, has_exited: false }
}

fn pids_of(processes: [Sighting]) -> List<List<Int>> {
  of(processes).map(generation => generation.map(process => Int(process.id.pid)))
}

test "parents come first, whatever their pids" {
  expect pids_of([sighting(3, 9, 2), sighting(4, 2, 2), sighting(9, 2, 2), sighting(2, 1, 2)])
    == [[2], [4, 9], [3]]
}

test "a process that has lost its parent comes after its group's tie to the session" {
  expect pids_of([sighting(2, 1, 2), sighting(3, 2, 3), sighting(4, 1, 3), sighting(5, 1, 2)])
    == [[2, 5], [3], [4]]
}

test "each process is listed once, even if the ties make a circle" (ties: List<(Few, Few)>) {
  processes = List.filled_by(ties.size, at => sighting(at + 1, ties[at].0, ties[at].1))
  expect pids_of(processes).join([]).sorted() == List.filled_by(ties.size, at => at + 1)
}
