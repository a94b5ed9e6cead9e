// A booking office stops taking deposits.
import inflight { Changes, Definition, Upgrade }
import ./helpers { machine, renames, row }

// The arguments are the actions of those events.
fn bookings(version: Str, book: Str = "", extend: Str = "", confirm: Str = "ticket") -> Definition {
  Definition(version, "open", [
    row("open book booked {book}"),
    row("booked extend booked {extend}"),
    row("booked confirm confirmed {confirm}"),
  ])
}

fn with_deposits() -> Definition { bookings("v1", book: "deposit hold_seat", extend: "deposit") }

// Reads pairs such as "deposit=repay", which has `repay` undo `deposit`.
fn undoing(undos: Str) -> Changes { Changes { undos: renames(undos) } }

fn prepaying(undos: Str) -> Upgrade {
  changes = Changes { ..undoing(undos), renamed_actions: renames("deposit=prepay") }
  Upgrade(with_deposits(), bookings("v2", book: "prepay"), changes)
}

test "an undone action has to be one of the old definition's" {
  target = bookings("v2", confirm: "ticket receipt")
  expect Upgrade(with_deposits(), target, undoing("depsoit=repay")) fails :nothing_to_undo(
    "depsoit"
  )
  expect Upgrade(with_deposits(), target, undoing("receipt=void")) fails :nothing_to_undo("receipt")
}

test "an undone action is listed by its name after any rename" {
  _ = prepaying("prepay=repay")
  expect prepaying("deposit=repay") fails :nothing_to_undo("deposit")
}
