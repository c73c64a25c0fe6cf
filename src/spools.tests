import exec { FakeExec, FakeStreams, Script, ScriptStep, Scripts }
import sim
import system { FakeDisk, FakeLog }

with Fs, Disk, FileInfo, FileControl = FakeDisk.new(),
  Exec, Scripts = FakeExec.new(),
  Net = FakeStreams.new(),
  Log = FakeLog.new()

data Spooled { synced_size: Size, has_lost_output: Bool, is_complete: Bool }

// The job prints "one " at once, "two " after a minute, and "three" after two. It exits after
// three.
fn spool_job(limit: Size? = none) -> Spooled {
  steps: List<ScriptStep> = [
    :stdout("one "),
    :sleep(1m),
    :stdout("two "),
    :sleep(1m),
    :stdout("three"),
    :sleep(1m),
  ]
  spool_steps(steps, limit)
}

fn spool_steps(steps: List<ScriptStep>, limit: Size?) -> Spooled {
  Exec.register("job", Script { steps })
  :started(job) = exec.start("job", exec.Start { output: :pipe }) else panic("it has a script")
  folder = io.Folder.open_to_edit(".") catch e { panic("{e}") }
  var spool = Spool.create(folder, limit) catch e { panic("{e}") }
  folder.sync() catch e { panic("{e}") }
  spool.fill_from(Exec.stream(job, :output) else panic("it's a pipe"))
  spool.confirm()
  Spooled {
    synced_size: spool.synced_size,
    has_lost_output: spool.has_lost_output,
    is_complete: spool.is_complete(),
  }
}

fn after(time: Duration, step: fn()) {
  _ = tasks.sleep(time)
  step()
}

test "all of the output is durable at the end" {
  spool = spool_job()
  Disk.restart(each(0..10))
  expect Fs.files["output"] == "one two three"
  expect spool.synced_size == 13 and not spool.has_lost_output
}

test "output is durable soon after the job falls silent" {
  _ = tasks.cancel_when(() => spool_job(), () => after(2s, () => Disk.restart(each(0..10))))
  expect Fs.files["output"] == "one " and Fs.files["output.synced"] == "4\n"
}

test "a disk that's full for an hour loses nothing" {
  (spool, _) = tasks.all(
    () => spool_job(),
    () => {
      after(30s, () => { Fs.free_bytes = 2 })
      after(1h, () => { Fs.free_bytes = 1 << 20 })
    },
  )

  expect Fs.files["output"] == "one two three" and not spool.has_lost_output
}

test "after a failed write, later output is dropped, so that there's no gap" {
  (spool, _) =
    tasks.all(() => spool_job(), () => after(30s, () => Disk.write_at.answer_next(:failed(:other))))
  expect Fs.files["output"] == "one " and spool.has_lost_output
}

test "a spool that's stopped early knows that it's incomplete" {
  spool = tasks.cancel_when(() => spool_job(), () => after(90s, () => {}))
  expect Fs.files["output"] == "one two " and spool.has_lost_output
}

test "wherever and whenever the spool is cut, it's the output's beginning, and owns up to a loss" {
  time = each(30s, 90s, 150s)
  size = each(0..=13)
  is_disk_full = each(false, true)
  (spool, _, _) = tasks.all(
    () => spool_job(),
    () => after(time, () => Fs.files["output"].truncate(size)),
    () => if is_disk_full {
      after(10s, () => { Fs.free_bytes = 2 })
      after(2h, () => { Fs.free_bytes = 1 << 20 })
    },
  )

  expect "one two three".bytes.starts_with(Fs.files["output"])
  expect spool.has_lost_output == (Fs.files["output"] != "one two three")
}

test "a cut that falls between a look at the size and a write leaves no zeros behind" {
  size = each(0..8)
  (spool, _) = tasks.all(
    () => spool_job(),
    () => after(90s, () => {
      Fs.files["output"].truncate(size)
      Disk.size.answer_next(:ok(8))
    }),
  )

  expect Fs.files["output"] == "one two ".bytes[..size] and spool.has_lost_output
}

test "a spool keeps the first bytes up to its limit, however they're split" (
  pieces: List<Text>,
  limit: u8,
) {
  var steps = List<ScriptStep>()
  for piece in pieces { steps += [:stdout(piece), :sleep(300ms)] }
  spool = spool_steps(steps, Size(limit))
  Disk.restart(0)

  printed = pieces.join("")
  size = min(printed.size, Size(limit))
  expect Fs.files["output"] == printed.bytes[..size]
  expect spool
    == Spooled { synced_size: size, has_lost_output: false, is_complete: printed.size <= limit }
}

test "a spool is complete at its limit, and only a byte past that makes it incomplete" {
  limit = each(1..=14)
  spool = spool_job(limit)
  expect Fs.files["output"] == "one two three".first_bytes(limit)
  expect spool.is_complete == (limit >= 13)
}

test "what was kept is durable soon after the limit is passed" {
  _ = tasks.cancel_when(() => spool_job(2), () => after(2s, () => Disk.restart(each(0..10))))
  expect Fs.files["output"] == "on" and Fs.files["output.synced"] == "2\n"
}

test "once the limit is reached, a full disk doesn't hold the job back" {
  sim.set_max_delay(0ms)
  limit = each(3, 4)
  began = Clock.monotonic()
  (spool, _) = tasks.all(() => spool_job(limit), () => after(30s, () => { Fs.free_bytes = 0 }))
  expect Clock.monotonic() - began == 3m
  expect spool == Spooled { synced_size: limit, has_lost_output: false, is_complete: false }
}

test "cutting a spool that has reached its limit makes no room for later output" {
  (spool, _) = tasks.all(() => spool_job(4), () => after(30s, () => Fs.files["output"].truncate(1)))
  expect Fs.files["output"] == "o" and spool.has_lost_output
}
