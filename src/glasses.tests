test "a glass has to be fetched before it can stand somewhere else" {
  var glasses = Glasses.new(1)
  expect glasses.fill(:inn)
  expect not glasses.fill(:elm) and glasses.water_at(:elm) is none
  expect not glasses.fetch(:elm)
  expect glasses.fetch(:inn)
  expect glasses.fill(:elm)
  expect glasses.water_at(:inn) is none and glasses.water_at(:elm) == full
}

test "a glass times worse when it's low, and not at all when it's dry" {
  var glasses = Glasses.new(1)
  expect glasses.error_at(:inn) is none
  _ = glasses.fill(:inn)
  glasses.evaporate(:inn, 799)
  expect glasses.error_at(:inn) == 70
  glasses.evaporate(:inn, 1)
  expect glasses.error_at(:inn) == 140
  glasses.evaporate(:inn, 1000)
  expect glasses.water_at(:inn) == 0 and glasses.error_at(:inn) is none
}

test "topping up needs no spare glass" {
  var glasses = Glasses.new(1)
  _ = glasses.fill(:inn)
  glasses.evaporate(:inn, full)
  expect glasses.fill(:inn)
  expect glasses.error_at(:inn) == 70 and glasses.in_hand == 0
}
