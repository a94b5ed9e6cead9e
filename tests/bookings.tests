// The tables of a booking office that changes its mind about deposits.
import inflight { Changes, Definition, Migration, Mismatch, Upgrade }
import ./helpers { machine, names, renames }

// The arguments are the actions of those events. A booking can't be canceled unless `cancel` is
// given.
pub fn bookings(
  version: Str,
  book: Str = "",
  extend: Str = "",
  confirm: Str = "ticket",
  cancel: Str? = none,
) -> Definition {
  var rows: List<Text> = [
    "open book booked {book}",
    "booked extend booked {extend}",
    "booked confirm confirmed {confirm}",
  ]

  if cancel is some(actions) { rows.push("booked cancel canceled {actions}") }
  machine(version, rows)
}

// Reads pairs such as "deposit=repay", which has `repay` undo `deposit`.
pub fn undoing(undos: Str) -> Changes { Changes { undos: renames(undos) } }

// Returns an upgrade that has `repay` undo `deposit`.
pub fn repaying(source: Definition, target: Definition, safe_points: Str = "") -> Upgrade {
  Upgrade(source, target, Changes { ..undoing("deposit=repay"), safe_points: names(safe_points) })
}

pub fn expect_nothing_to_do(migration: Migration) {
  expect migration.catch_up.is_empty() and migration.mismatches.is_empty()
}

pub fn expect_only_a_report(migration: Migration, action: Str, performed: Int, required: Int) {
  expect migration.catch_up.is_empty()
  expect migration.mismatches == [Mismatch { action, performed, required }]
}
