import ./scan { scan }

test "a number is given in the unit that's asked for" {
  found = scan("LAYTIME 2 DAYS, DEM USD 12,500")
  expect answer(found, :laytime(:days)) == :number(2)
  expect answer(found, :laytime(:hours)) == :number(48)
  expect answer(found, :laytime(:minutes)) == :number(2880)
  expect answer(found, :demurrage(:cents_per_day)) == :number(1_250_000)
  expect answer(found, :demurrage(:dollars_per_day)) == :number(12_500)
  expect answer(found, :despatch(:cents_per_day)) == :unstated
}

test "a number is never rounded to fit its unit" {
  expect answer(scan("LAYTIME 36 HRS"), :laytime(:days)) fails :not_whole
  expect answer(scan("DEM USD 12,501 DHD"), :despatch(:dollars_per_day)) fails :not_whole
}

test "half despatch needs a demurrage rate, on either side of it" {
  recap = each("DEM USD 100.01 DHD", "HALF DESPATCH, DEM USD 100.01")
  expect answer(scan(recap), :despatch(:cents_per_day)) == :number(5000)
  expect answer(scan(each("DHD", "DEM EUR 100 DHD")), :despatch(:cents_per_day)) fails :no_demurrage
}

expect answer(scan("FREE DESPATCH"), :despatch(:cents_per_day)) == :number(0)

test "a flag is true, false or unstated" {
  expect answer(scan("SHEX SHINC"), :flag(:shex)) == :flag(true)
  expect answer(scan("SHEX SHINC"), :flag(:shinc)) == :flag(false)
  expect answer(scan("SHEX SHINC"), :flag(:unless_used)) == :unstated
}
