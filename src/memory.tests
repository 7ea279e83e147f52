test "the connection that holds the most is chosen, and never one that holds little" (
  sizes: List<u32>,
) {
  var ledger = Ledger()
  holders = sizes.map(size => (tasks.Notify.new(), size))
  for (holder, size) in holders { ledger.record(holder, size) }

  most = sizes.max() else 0
  expect ledger.choose_largest() == if most > per_connection { Relief.chosen } else { :nobody }
  chosen = holders.filter(it => ledger.is_chosen(it.0)).map(it => it.1)
  expect chosen == if most > per_connection { [most][..] } else { [] }
}

test "nobody else is chosen until the last one's memory is seen to be free" {
  var ledger = Ledger()
  (first, second) = (tasks.Notify.new(), tasks.Notify.new())
  ledger.record(first, 50 << 20)
  expect ledger.choose_largest() is :chosen and ledger.is_chosen(first)

  ledger.record(second, 60 << 20)
  expect ledger.choose_largest() is :awaited and not ledger.is_chosen(second)
  if each(true, false) { ledger.forget_holder(first) } else { ledger.record(first, per_connection) }
  expect ledger.choose_largest() is :awaited and not ledger.is_chosen(second)

  _ = tasks.sleep(sample_delay)
  expect ledger.choose_largest() is :chosen and ledger.is_chosen(second)
}

test "nobody is chosen until the searches that were told to stop are seen to have freed their pages" {
  var ledger = Ledger()
  (holder, first, second) = (tasks.Notify.new(), tasks.Notify.new(), tasks.Notify.new())
  ledger.record(holder, 50 << 20)
  for run in [first, second] { ledger.mark_outdated(run) }
  ledger.stop_outdated()
  for run in [first, second] {
    ledger.mark_outdated(run)
    _ = tasks.sleep(sample_delay)
    expect ledger.choose_largest() is :awaited and not ledger.is_chosen(holder)
    ledger.forget_run(run)
    expect ledger.choose_largest() is :awaited and not ledger.is_chosen(holder)
  }

  // A search that has fallen behind since then doesn't put the choice off again.
  ledger.mark_outdated(tasks.Notify.new())
  _ = tasks.sleep(sample_delay)
  expect ledger.choose_largest() is :chosen and ledger.is_chosen(holder)
}
