import ./tests/helpers { book_of, on_all }

test "a name can't be used twice" {
  var book = book_of([("ward", on_all(:prevent))])
  expect book.add("ward", on_all(:redirect("squire"))) fails :name_taken("ward")
  expect book.rules.get("ward") == on_all(:prevent)
}

test "removing a rule keeps the others in order" {
  var book = book_of([("a", on_all(:prevent, 1)), ("b", on_all(:prevent)), ("c", on_all(:prevent))])
  expect book.remove("a") == on_all(:prevent, 1)
  expect book.remove("a") is none
  expect book.rules.keys() == ["b", "c"]
}
