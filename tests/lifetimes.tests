// What mustn't happen to an instance after it has moved. These don't use the model's rules.
import inflight { CatchUp, Changes, Definition, Instance, Migration, Transition, Upgrade, plan }
import ./helpers { caught_up, migration_of, now }
import ./worlds { World }

fn check_after_moving(generated: (World, Instance)) -> Bool {
  (world, instance) = generated
  upgrade = world.upgrade()
  :migrated(first) = plan(upgrade, instance, now) else return false
  expect plan(upgrade, first.instance, now + 1h) == :already_current

  // The same table under another version finds nothing left to do.
  same_again = Upgrade(upgrade.target, Definition("again", "a", world.new_rows))
  second = migration_of(same_again, first.instance)
  expect second.catch_up.is_empty()
    and second.timer_changes.is_empty()
    and second.dropped.is_empty()

  // But where an action fell short, a detour's one is now taken to be real, and is in doubt.
  var expected = Instance { ..first.instance, version: "again" }, mismatches = first.mismatches
  for edit each in mismatches {
    while each.performed < each.required
        and expected.spent_on_detours.find_last_where(name => name == each.action) is some(at) {
      expected.spent_on_detours.remove(at)
      expected.in_doubt.push_unique(each.action)
      each.performed += 1
    }
  }

  expected.in_doubt.sort()
  expect Instance { ..second.instance, in_doubt: second.instance.in_doubt.sorted() } == expected
  expect second.mismatches == mismatches.filter(each => each.performed != each.required)
  true
}

test "a migrated instance is valid, and is owed nothing more" {
  expect List
      .filled_by(2000, seed => u32(seed))
      .count(seed => check_after_moving(worlds.generate(seed)))
    >= 1000
}

test "an instance that has migrated twice is valid, and is owed nothing more" {
  set_time_limit(120s)
  expect List
      .filled_by(600, seed => u32(seed))
      .count(seed => check_after_moving(worlds.generate_second(seed)))
    >= 300
}

// Returns whether the instance migrated with a waiver.
fn check_waivers_last(generated: (World, Instance)) -> Bool {
  (world, instance) = generated
  upgrade = world.upgrade()
  :migrated(first) = plan(upgrade, instance, now) else return false
  moved = first.instance

  // Every event gains an action, which is all that's left to issue, and only where it isn't waived.
  audited = world.new_rows.map(row => Transition { ..row, actions: row.actions + ["audit"] })
  second = migration_of(Upgrade(upgrade.target, Definition("audited", "a", audited)), moved)
  var expected = List<CatchUp>()
  for position, event in moved.history {
    if not moved.waived.has(position) { expected.push(caught_up("audit", event, position)) }
  }

  expect second.catch_up == expected and second.assumed.is_empty()
  expect second.instance.history == moved.history and second.instance.waived == moved.waived
  not moved.waived.is_empty()
}

test "a waived event causes no catch-up in the next upgrade, and every other event still does" {
  set_time_limit(120s)
  seeds = List.filled_by(2000, seed => u32(seed))
  expect seeds.count(seed => check_waivers_last(worlds.generate_assuming(seed))) >= 200
  expect seeds.count(seed => check_waivers_last(worlds.generate_after_waiving(seed))) >= 200
}

// Returns whether anything was undone.
fn check_undos_are_safe(generated: (World, Instance)) -> Bool {
  (world, instance) = generated
  upgrade = world.upgrade()
  plain = World { ..world, changes: Changes { ..world.changes, undos: Map() } }.upgrade()
  :migrated(without) = plan(plain, instance, now) else {
    expect plan(upgrade, instance, now) == plan(plain, instance, now)
    return false
  }

  // Undos only add to the catch-ups, the record and what's settled, and take from the mismatches.
  first = migration_of(upgrade, instance)
  undos = first.catch_up[without.catch_up.size..]
  var expected = copy without
  expected.catch_up.extend(undos)
  expected.instance.performed.append(undos.map(each => each.action))
  settled = first.instance.settled[without.instance.settled.size..]
  expect settled.map(each => each.undo) == undos.map(each => each.action)
  expected.instance.settled.extend(settled)
  expected.mismatches.retain(each => first.mismatches.has(each))
  expect first == expected

  // Nobody gets as an undo what they've had, or would get anyway.
  for undo in undos { expect not without.instance.performed.has(undo.action) }

  // The same table with the same undos finds nothing early, and repeats none of them.
  again = Definition("again", "a", world.new_rows)
  same_again = Upgrade(upgrade.target, again, Changes { undos: world.changes.undos })
  second = migration_of(same_again, first.instance)
  expect not second.catch_up.any(each => undos.any(undo => undo.action == each.action))

  // Nor does it find a mismatch that wasn't reported the first time.
  for mismatch in migration_of(Upgrade(upgrade.target, again), first.instance).mismatches {
    expect first.mismatches.any(each => each.action == mismatch.action)
  }

  not undos.is_empty()
}

test "undos don't change who migrates, and aren't repeated by the next upgrade" {
  set_time_limit(120s)
  seeds = List.filled_by(4000, seed => u32(seed))
  expect seeds.count(seed => check_undos_are_safe(worlds.generate_undoing(seed))) >= 200
}

// What a bookkeeper who watched every upgrade would know of one action.
data Account { given_back: Int = 0, undone: Int = 0 }

fn Account.add(edit self, other: Account) {
  @given_back += other.given_back
  @undone += other.undone
}

// Returns how many times each action is undone, going by the mismatches that the undos replace.
fn undone_in(world: World, instance: Instance, migration: Migration) -> Map<Text, Int> {
  plain = World { ..world, changes: Changes { ..world.changes, undos: Map() } }
  replaced = migration_of(plain.upgrade(), instance).mismatches
    .filter(each => not migration.mismatches.has(each))

  Map.of(replaced, each => (copy each.action, each.performed - each.required))
}

// Returns whether anything was undone that had come back before.
fn check_nothing_comes_back_twice(seed: u32) -> Bool {
  var accounts = Map<Text, Account>(), came_close = false
  for (world, instance) in worlds.generate_lifetime(seed, false) {
    :migrated(migration) = plan(world.upgrade(), instance, now) else continue
    for name, account in replace(edit accounts, Map()) {
      accounts.get_or_insert(world.changes.renamed_actions.get(name) else name, Account {})
        .add(account)
    }

    undone = undone_in(world, instance, migration)
    Instance { performed, spent_on_detours, .. } = migration.instance
    for action in Set.of(performed) {
      edit account = accounts.get_or_insert(action, Account {})
      account.given_back = max(account.given_back, spent_on_detours.count(each => each == action))
      count = undone.get(action) else continue
      came_close = came_close or account != Account {}
      account.undone += count
      expect account.given_back + account.undone <= performed.count(each => each == action)
    }
  }

  came_close
}

test "however many upgrades there are, no more comes back than was performed" {
  set_time_limit(120s)
  seeds = List.filled_by(1000, seed => u32(seed))
  expect seeds.count(seed => check_nothing_comes_back_twice(seed)) >= 24
}
