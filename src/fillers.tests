test "no filler is in two groups" {
  listed = groups.flat_map(listed => listed.members())
  expect Set.of(listed).keys() == listed
}
