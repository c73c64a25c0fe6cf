// Puts processes in order, so that none is left paused while one that it depends on is running.
//
// A shell with job control takes a paused child for a step that's over. And Linux sends SIGHUP to a
// group that has a paused process, once none of the group has a parent in the rest of its session.
import ./processes { Sighting }

// The eldest come first. Each process is in a later generation than its parent. One that has lost
// its parent comes after one that ties its group to the session.
pub fn of(processes: [Sighting]) -> List<List<Sighting>> {
  claim every generation in result {
    every process in generation { processes.has(process) }
  }

  by_pid = Map.of(processes, process => (Int(process.id.pid), process))
  ties = processes.filter(process => {
    by_pid.get(process.parent) is some(parent)
      and parent.session == process.session
      and parent.group != process.group
  })

  by_group = Map.of(ties, process => (process.group, process))
  var generations = List<List<Sighting>>()
  for process in processes {
    // They weren't all seen at one moment, so reused pids could make a circle.
    var depth = 0, elder = process
    while depth < processes.size {
      elder = by_pid.get(elder.parent) else by_group.get(elder.group) else break
      depth += 1
    }

    generations.grow_to(depth + 1, [])
    generations[depth].push(process)
  }

  generations
}
