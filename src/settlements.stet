// Undos that earlier upgrades issued, each with the one action that it undid. Neither of the two
// counts any longer.

import ./counts { Counts }
import ./instance { Instance }
import ./ledger { times }
import ./upgrade { Upgrade }

// Both are entries of the instance's `performed`.
pub data Settlement { action: Text, undo: Text }

// Returns those that the record still has both entries of. If it hasn't enough of a name to go
// round, the earlier settlements get them.
internal fn on_record(instance: Instance) -> List<Settlement> {
  claim result == ledger.settled(instance)

  if instance.settled.is_empty() { return [] }
  var left = Counts(instance.performed), found = List<Settlement>()
  for at, each in instance.settled {
    invariant found == ledger.honored(instance.settled[..at], instance.performed)
    invariant every name: Text {
      left.of(name) == times(instance.performed, name) - times(ledger.halves(found), name)
        and left.of(name) >= 0
    }

    // A rename may have merged the two.
    needed = if each.action == each.undo { 2 } else { 1 }
    if left.of(each.action) >= needed and left.of(each.undo) >= needed {
      left.subtract([each.action, each.undo])
      found.push(each)
    }
  }

  found
}

// Returns those that will stand whatever else is performed. Any other could lose an entry to an
// earlier settlement, if that one's struck half were performed again.
internal fn lasting(instance: Instance) -> List<Settlement> {
  if instance.settled.is_empty() { return [] }
  var left = Counts(instance.performed), found = List<Settlement>()
  for at, each in instance.settled {
    invariant every name: Text { left.of(name) >= -2 * at }

    left.subtract([each.action, each.undo])
    if left.of(each.action) >= 0 and left.of(each.undo) >= 0 { found.push(each) }
  }

  found
}

// Returns the entries of `performed` that are settled, by their old names.
internal fn entries(instance: Instance) -> List<Text> {
  claim result == ledger.halves(ledger.settled(instance))

  on_record(instance).flat_map(each => [each.action, each.undo])
}

internal fn carried_over(upgrade: Upgrade, instance: Instance) -> List<Settlement> {
  claim result.size == ledger.settled(instance).size
  claim ledger.halves(result) == upgrade.renamed(ledger.halves(ledger.settled(instance)))

  found = on_record(instance)
  var renamed = List<Settlement>()
  for at, each in found {
    invariant ledger.halves(renamed) == upgrade.renamed(ledger.halves(found[..at]))

    renamed.push(Settlement {
      action: upgrade.action_name(each.action),
      undo: upgrade.action_name(each.undo),
    })
  }

  renamed
}
