test "a file is blank if it has only white space, after any byte order mark" {
  (mark, space, letter) = each(
    (concat([""]), concat(["\u{a0}"]), concat(["x"])),
    (concat(["\u{feff}"]), concat(["\n"]), concat([","])),
    (concat([[0xff, 0xfe]]), concat([" \0"]), concat(["x\0"])),
    (concat([[0xfe, 0xff]]), concat(["\0 "]), concat(["\0x"])),
    (concat([[0xff, 0xfe, 0, 0]]), concat([" \0\0\0"]), concat(["x\0\0\0"])),
    (concat([[0, 0, 0xfe, 0xff]]), concat(["\0\0\0 "]), concat(["\0\0\0x"])),
  )
  expect is_blank(mark) and is_blank(concat([mark, space, space]))
  expect not is_blank(concat([mark, space, letter, space]))
  expect not is_blank(concat([mark, space, [0]]))
}
