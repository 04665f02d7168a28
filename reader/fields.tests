const longest = 240

type Laytime = Int where 12 <= it <= longest
type Short = Laytime where it < 100
type Shifts = distinct u16 where it % 8 == 0
type Prompt = Int where it > 0, "must be some time"

fn hours<F: Field>(count: Count) -> F { F.from_answer(:number(count), "hours") }

test "a number is taken as it is inside its range, and refused outside it" (count: Count) {
  if 12 <= count <= 240 {
    expect hours<Laytime>(count) == count
  } else {
    expect hours<Laytime>(count) fails :out_of_range("at least 12 and at most 240 hours")
  }
}

test "every layer of a type has its range tested" {
  expect hours<Short>(99) == 99
  expect hours<Short>(100) fails :out_of_range("at most 99 hours")
  expect hours<Short?>(11) fails :out_of_range("at least 12 and at most 240 hours")
  expect hours<Shifts>(12) fails :out_of_range("it % 8 == 0")
  expect hours<Shifts>(65_536) fails :out_of_range("at most 65535 hours")
  expect hours<Prompt>(0) fails :out_of_range("must be some time")
}

test "a narrow integer takes its largest value, and nothing above it" {
  expect hours<u8>(255) == 255
  expect hours<u8>(256) fails :out_of_range(_)
  expect hours<u32>(4_294_967_295) == 4_294_967_295
  expect hours<u32>(4_294_967_296) fails :out_of_range(_)
  expect hours<i32>(2_147_483_647) == 2_147_483_647
  expect hours<i32>(2_147_483_648) fails :out_of_range(_)
  expect hours<u64>(Int.max_value()) == 9_223_372_036_854_775_807
}

fn unstated<F: Field>() -> F { F.from_answer(:unstated, "") }

test "an unstated term is none, false or missing" {
  expect unstated<Laytime?>() is none
  expect unstated<Bool?>() is none
  expect not unstated<Bool>()
  expect unstated<Laytime>() fails :missing
}

test "a value gives back the answer that it was made from" {
  expect hours<Shifts?>(16).as_answer() == :number(16)
  expect hours<Short>(99).as_answer() == :number(99)
  expect hours<u64>(Int.max_value()).as_answer() == :number(Int.max_value())
  expect unstated<Bool>().as_answer() == :flag(false)
  expect unstated<Bool?>().as_answer() == :unstated
}
