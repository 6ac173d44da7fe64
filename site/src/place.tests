test "an address names a wild plume only by a number that fits in 32 bits" {
  expect from_query("2", "0") == Place.wild(0)
  expect from_query(none, "4294967295") == Place.wild(4294967295)
  expect from_query(none, each("4294967296", "-1", "1.5", "")) is none
}
