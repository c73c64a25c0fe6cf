// Puts processes in order, so that each comes after those that would notice if it were paused.
import ./processes { Sighting }

// The eldest come first, and each process is in a later generation than its parent.
pub fn of(group: [Sighting]) -> List<List<Sighting>> {
  by_pid = Map.of(group, process => (Int(process.id.pid), process))
  var generations = List<List<Sighting>>()
  for process in group {
    // They weren't all seen at one moment, so reused pids could make a circle.
    var depth = 0, elder = process.parent
    while depth < group.size and by_pid.get(elder) is some(above) {
      depth += 1
      elder = above.parent
    }

    generations.grow_to(depth + 1, [])
    generations[depth].push(process)
  }

  generations
}
