import system { FakeDisk }
import unix { Process }

with Fs, Disk, FileInfo, FileControl = FakeDisk.new()

// Defers one form, as if that took this much processor time and memory. Returns why the check
// failed, if it did.
fn complaint(
  took: Duration,
  megabytes: Int,
  in_system: Duration = 0s,
  earlier: Duration = 0s,
) -> Text? {
  Process.resource_usage.answer_next(:ok(earlier.micros(), 0, 0))
  Process.resource_usage.answer_next(
    :ok((earlier + took - in_system).micros(), in_system.micros(), 0)
  )
  Fs.files["/proc/self/status"] = copy "VmHWM:\t {megabytes * 1024} kB\n".bytes
  defer("one form", form(3), "start", 1, ["done"]) catch e { return "{e}" }
  none
}

test "a run that takes 19.6 seconds fails the check, which names it" {
  expect complaint(19.6s, 20)?.contains("one form") == true
}

test "a run that takes 773 MB fails the check, which names it" {
  expect complaint(1s, 773)?.contains("one form") == true
}

test "a run fails just if it reaches either limit, whatever the earlier runs took" {
  took = each(1s, 9.999s, 10s, 5m)
  megabytes = each(1, 499, 500, 20_000)
  said = complaint(took, megabytes, in_system: each(0s, 1s), earlier: each(0s, 1m))
  expect (said is not none) == (took >= 10s or megabytes >= 500)
  if said is some(text) { expect text.contains("one form") }
}

test "memory is still checked if /proc doesn't give it" {
  if each(true, false) { Fs.files["/proc/self/status"] = [] }
  for _ in 0..3 { Process.resource_usage.answer_next(:ok(0, 0, 773 << 20)) }
  expect defer("one form", form(3), "start", 1, ["done"]) fails OverLimit { .. }
}
