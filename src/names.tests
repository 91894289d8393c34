// The claims about names take `key` on trust, so these tests are all that check it.

test "case and outer spaces don't tell two names apart" {
  expect key(each("Long Acre", " long acre", "LONG ACRE\t", "\u{a0}Long Acre")) == key("long acre")
  expect key("ÉPEAUTRE") == key("épeautre")
}

test "any other letter does" {
  expect key(each("wheat 2", "winter wheat", "whea", "wh eat", "wheat.", "whéat")) != key("wheat")
}
