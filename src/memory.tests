test "the connection that holds the most is chosen, and never one that holds little" (
  sizes: List<u32>,
) {
  var ledger = Ledger()
  holders = sizes.map(size => (tasks.Notify.new(), size))
  for (holder, size) in holders { ledger.record(holder, size) }

  most = sizes.max() else 0
  expect ledger.choose_largest() == (most > per_connection)
  chosen = holders.filter(it => ledger.is_chosen(it.0)).map(it => it.1)
  expect chosen == if most > per_connection { [most][..] } else { [] }
}

test "nobody else is chosen until the last one's memory is seen to be free" {
  var ledger = Ledger()
  (first, second) = (tasks.Notify.new(), tasks.Notify.new())
  ledger.record(first, 50 << 20)
  expect ledger.choose_largest() and ledger.is_chosen(first)

  ledger.record(second, 60 << 20)
  expect ledger.choose_largest() and not ledger.is_chosen(second)
  ledger.record(first, 0)
  expect ledger.choose_largest() and not ledger.is_chosen(second)

  _ = tasks.sleep(sample_delay)
  expect ledger.choose_largest() and ledger.is_chosen(second)
}
