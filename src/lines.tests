import ./samples { sample }

test "a line has a destination, perhaps a limit, and the packet's bytes" {
  expect parse("2  rice, 40 kg ", 1) == Message { to: 2, payload: " rice, 40 kg " }
  expect parse("255/0 help", 1) == Message { to: 255, payload: "help", max_wait_ms: 0 }
  expect parse(`0 \x00\xFf\\x`, 1) == Message { to: 0, payload: [0, 255, '\\', 'x'] }
  expect parse("2", 1) == Message { to: 2, payload: [] }
}

test "a bad line is refused with its reason" {
  expect parse(each("hello", "256 a", "-2 a", " 2 a", "/5 a"), 1) fails :bad_village
  expect parse("1 a", 1) fails :own_village
  expect parse(each("2/ a", "2/65536 a", "2/5s a"), 1) fails :bad_limit
  expect parse(each(`2 \`, `2 \n`, `2 \x4`, `2 \x+4`, `2 \xzz`), 1) fails :bad_escape
  expect parse("2 {"a".repeat(1025)}", 1) fails :too_long
  expect parse("2 {`\x00`.repeat(1024)}", 1).payload.size == 1024
}

test "only what's unsafe to print is escaped" {
  expect format(sample(1, 2, "नमस्ते")) == "1 नमस्ते\n"
  expect format(sample(1, 2, ['a', '\n', 0x1b, 0xff, '\\'])) == `1 a\x0a\x1b\xff\\` + "\n"
}

test "what one village prints, another can send on unchanged" (payload: Payload) {
  line = format(sample(1, 2, payload))
  expect line.count("\n") == 1
  expect parse(line.trim_suffix("\n"), 2) == Message { to: 1, payload }
}
