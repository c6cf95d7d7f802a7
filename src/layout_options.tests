import printf
import ./helpers { layout_from, parse_layout }

const activity = "--id A --section B --quantity C --factor D"
const factors = "--factor A --value B"

fn complaint(line: Str) -> Text {
  _ = parse_layout(line) catch e { return "{e}" }
  panic("{line} is accepted")
}

test "a layout is printed as the options that made it" {
  line = each(
    activity,
    "--titles {activity}",
    "--titles --separator tab {factors}",
    "--separator tab --factor Fuel --factor Year --value 'kg CO2e' --unit Per",
    "--numbers 1,234.5 --factor Fuel --value g --unit =km --times 0.001",
    "--id Meter --id Month --section =Power --quantity MWh --factor =grid --times 1000 --total Total",
    "--separator ';' --numbers 1.234,5 {activity} --unit ='kg net' --total=-",
  )
  expect parse_layout(line).map(text) == line
}

test "any heading or word can be printed, and typed again" (chars: List<Char>) {
  word = each("x", "-x", " =x", "x'\\\n") + chars.map(char => "{char}").join("").replace("\0", "")
  made = layout_from([
    "--id={word}",
    "--section=={word}",
    "--quantity=C",
    "--factor=D",
    "--total={word}",
  ]) else panic("it isn't a removal")
  expect parse_layout(text(made)) == made
  expect printf.replace_control_chars(text(made)) == text(made)
}

test "a missing option is named" {
  option = each("--id A", "--section B", "--quantity C", "--factor D")
  expect complaint(activity.replace(option, "")).contains("layout needs {option.cut(' ').0},")
  expect complaint("--value B") == "a factor layout needs --factor"
}

test "options that clash are named" {
  option = each("--id", "--section", "--quantity", "--total")
  expect complaint("{factors} {option} X").ends_with("can't go with {option}")
  expect complaint("{each(activity, factors)} --unit U --times 1")
    .starts_with("--times can't go with a --unit column")
}

test "--remove goes with no other option" {
  expect parse_layout("--remove") is none
  expect complaint("--remove --titles") == "--remove can't go with --titles"
  for option in "id section quantity factor value unit separator numbers times total".words() {
    expect complaint("--remove --{option} 1") == "--remove can't go with --{option}"
  }
}

test "a value that an option can't take is refused" {
  (line, option) = each(
    ("{activity} --separator '|'", "--separator"),
    ("{activity} --numbers 1234.5", "--numbers"),
    ("{activity} --times {each("0", "-1", "1,000", "1e12", "x")}", "--times"),
    ("{activity} --unit '= '", "--unit"),
    ("{activity} --total ' '", "--total"),
    ("{activity} --id ''", "--id"),
    ("{activity} --section =X", "--section"),
    ("{activity} --factor =X", "--factor"),
    (activity.replace("A", "=A"), "--id"),
    (activity.replace("C", "=5"), "--quantity"),
    (factors.replace("A", "=A"), "--factor"),
    (factors.replace("B", "=5"), "--value"),
  )
  expect complaint(line).contains(option)
}
