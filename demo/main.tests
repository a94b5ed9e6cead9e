import system { FakeLog, FakeStdout }

test "two orders migrate, and two are deferred" {
  var stdout = FakeStdout.new()
  code = with Console = edit stdout, Log = FakeLog.new() { main() }
  expect code == 0
  expect stdout.out.utf8_lossy() == """
    An order that's placed:
      migrated to placed
      fire expire at 2027-01-15T12:00:00.000Z
    An order that's paid:
      migrated to settled
      perform receipt, which was due on pay
    An order that's held:
      deferred, as its replay gets stuck in placed
      blocked by hold
      retry at ["placed", "expired", "paid", "shipped"]
    An order that's packed:
      deferred, as invoice would be repeated
      blocked by pack
      retry at ["shipped"]

    """
}
