// One of each kind of gap. The last mark is Greek, and is a semicolon only once it's normalized.
const sample_gaps: List<Text> = ["", " ", ".", ". ", ",", "\u{ad},", ".,", ";", "\u{37e}", "-"]

fn are_found_alike(first: Text, second: Text) -> Bool { find_alike([first, second]) is not none }

test "two texts sound the same if each of their differences would alone, and only then" {
  (first, second) = (each(sample_gaps), each(sample_gaps))
  between = each("2", "2 or 3")
  for own in sample_gaps {
    for other in sample_gaps {
      expect are_found_alike("1{first}{between}{own}4", "1{second}{between}{other}4")
        == (are_found_alike("1{first}2", "1{second}2") and are_found_alike("3{own}4", "3{other}4"))
    }
  }
}

test "a text is compared with every earlier one, and the closest is named" {
  expect find_alike(["1.5", "15", "1. 5"]) == ("15", "1. 5")

  again = "1. 2 or 3, 4"
  expect find_alike(["12 or 3,4", "1.2 or 3,4", again]) == ("1.2 or 3,4", again)
  expect find_alike(["1,2 or 34", "1.2 or 34", "1;2 or 34", again]) == ("1.2 or 34", again)
}

test "a place counts however many come before it" {
  digits = "7".repeat(each(98..=102))
  expect are_found_alike("{digits}.5 or 23", "{digits}. 5 or 2, 3")
  expect not are_found_alike("{digits}.5 or 23", "{digits}5 or 2, 3")
}
