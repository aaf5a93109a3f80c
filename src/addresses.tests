test "a line is read with or without its thread" {
  expect parse_line("I  0401ab70,3")
    == AddressLine { thread: "main", kind: :instruction, address: 0x0401_ab70, size: 3 }
  expect parse_line("L\tM 0xFFFFffffFFFFffff,065536 ")
    == AddressLine { thread: "L", kind: :modify, address: u64.max_value(), size: 65_536 }
}

test "any other line is a mistake" {
  expect parse_line(
    each("L", "10,4", "l 10,4", "LS 10,4", "L 10", "L 10, 4", "a b L 10,4", "L 10,4 #", "\rL 10,4")
  ) fails :bad_words
  expect parse_line(
    "L {each("", "0x", "0X10", "0x0x1", "-1", "+1", "1_0", "g", "0".repeat(17))},4"
  ) fails :bad_address
  expect parse_line(
    "I 10,{each("", "0", "65537", "+4", "0x4", "4,4", "9".repeat(30))}"
  ) fails :bad_size
  expect parse_line(concat([[0xff], " L 10,4"])) fails :not_utf8
}

test "a warning begins with --, one or more digits and --" {
  expect is_message(
    each("--41-- WARNING: x", "--0--", "--41--x", "--41---", "--{"9".repeat(30)}--")
  )
  expect not is_message(
    each(
      "-",
      "--",
      "----",
      "--41",
      "--41-",
      "-41--",
      "---41--",
      "--4a--",
      "-- 41--",
      "--+4--",
      "x--4--",
    )
  )
}
