test "the top row's digits count on any layout, and the keypad's only with Num Lock" {
  expect number_on_key(KeyEvent { code: "Digit2", key: "é" }) == 2
  expect number_on_key(KeyEvent { code: "Numpad2", key: "2" }) == 2
  expect number_on_key(KeyEvent { code: "Numpad2", key: "ArrowDown" }) is none
  expect number_on_key(KeyEvent { code: "NumpadEnter", key: "Enter" }) is none
}

test "a letter counts by what it types, or by where it is on a keyboard of another alphabet" {
  expect number_for_letter(KeyEvent { code: "KeyA", key: each("q", "Q") }, 12) == 10
  expect number_for_letter(KeyEvent { code: "KeyQ", key: "a" }, 12) is none
  expect number_for_letter(KeyEvent { code: "KeyW", key: "ц" }, 12) == 11
  expect number_for_letter(KeyEvent { code: "KeyE", key: "e" }, 11) is none
}
