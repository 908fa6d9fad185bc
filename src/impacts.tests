import server/saved_state

test "a cursor has the form of the library's ids" {
  var tx = saved_state.fake_tx("ann", Moment.epoch())
  for _ in 0..100 { expect is_id(tx.new_id()) }
  expect not is_id(each("", "zzz", "g".repeat(32), "0".repeat(33)))
}
