test "each kind of slip counts once" {
  expect distance(each("alow", "alllow", "allov", "allwo"), "allow") == 1
  expect distance("", "allow") == 5
  expect distance("kitten", "sitting") == 3
}

test "the nearest field is suggested, if any is near" {
  expect nearest_field(each("Dsallow", "DISSALAW", "Dis-allow")) == :disallow
  expect nearest_field(each("Alow", "Allowed")) == :allow
  expect nearest_field(each("", "Noindex", "https", "<html>")) is none
}

test "a third of a title may be wrong, and no more" {
  expect nearest_field("Disalxxx") == :disallow
  expect nearest_field("Disaxxxx") is none
}
