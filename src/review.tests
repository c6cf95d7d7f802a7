fn limit(text: Str, gross_grams: i128) -> i128 {
  (Threshold.read(text) else panic("{text} isn't a threshold")).limit(gross_grams)
}

test "a threshold is a share or a mass" {
  expect limit("5%", 1000) == 50 and limit("5%", 1001) == 51 and limit("100%", 7) == 7
  expect limit("1.5kg", 0) == 1500 and limit("0.0011kg", 0) == 2
  expect Threshold.read(each("", "5", "-1%", "101%", "-1kg", "%", "5 %", "5t")) is none
}

test "a threshold of nothing is reached by the first gram" {
  expect limit("0%", 1000) == 1 and limit("0kg", 1000) == 1 and limit("5%", 0) == 1
}

test "a threshold reads back from its text" (threshold: Threshold) {
  expect Threshold.read("{threshold}") == threshold
}

test "a section is reopened when its movement reaches the limit" {
  calm = Facts {
    was_reopened: false,
    has_lost_file: false,
    has_doubts: false,
    movement: 49,
    limit: 50,
  }

  expect judge(calm) == :reviewed
  expect judge(Facts { ..calm, movement: 50 }) == :reopened
  expect judge(Facts { ..calm, movement: 50, has_doubts: true }) == :unclear
  expect judge(Facts { ..calm, movement: 0, has_doubts: true, has_lost_file: true }) == :reopened
}
