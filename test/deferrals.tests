import system { FakeDisk }
import unix { Process }

with Fs, Disk, FileInfo, FileControl = FakeDisk.new()

// Defers one form, as if that took this much processor time and memory. Returns why the check
// failed, if it did.
fn complaint(took: Duration, megabytes: Int) -> Text? {
  Process.resource_usage.answer_next(:ok(0, 0, 0))
  Process.resource_usage.answer_next(:ok(took.micros(), 0, 0))
  Fs.files["/proc/self/status"] = copy "VmHWM:\t {megabytes * 1024} kB\n".bytes
  defer("one form", form(3), "start", 1, ["done"]) catch e { return "{e}" }
  none
}

test "a run that takes 19.6 seconds fails the check, which names it" {
  expect complaint(19.6s, 20)?.contains("one form") == true
}

test "so does one that takes 773 MB" { expect complaint(1s, 773)?.contains("one form") == true }
