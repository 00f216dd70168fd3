fn class_text(mark: Str) -> Text { mark[..class_in(mark).size] }

test "a class ends at the first space after a digit" {
  expect class_text("516.3 HAR") == "516.3"
  expect class_text("QA 76.73 .P98 2019") == "QA 76.73"
  expect class_text("REF 516 COX") == "REF 516"
  expect class_text("621.381 5 HOR") == "621.381"
  expect class_text("516. COX") == "516." and class_text("516 ") == "516"
}

test "a mark with no space after a digit is all class" {
  mark = each("", " ", "F SMI", "516/COX", "QA 76")
  expect class_text(mark) == mark
}

test "only ASCII's digits and its ordinary space end a class" {
  mark = each("516\tCOX", "516\nCOX", "516\u{a0}COX", "516\u{3000}COX", "\u{665} COX", "/ : COX")
  expect class_text(mark) == mark
  expect class_text("{each(0..10)} COX").size == 1
}

test "an indent is any number of spaces at the front" {
  (spaces, rest) = (each(0..70), each("", "5", "512.7 HAR ", "é"))
  expect indent_of(" ".repeat(spaces) + rest) == spaces
  expect without_indent(" ".repeat(spaces) + rest) == rest
}

test "only ASCII's ordinary space is part of an indent" {
  mark = each("\t", "\n", "\r", "\u{0}", "\u{a0}", "\u{3000}", "-") + " 512"
  expect without_indent(mark) == mark and without_indent(" {mark}") == mark
}
