fn with_role(line: Str, role: Role) -> Text {
  split = words.split(line)
  found = roles(split)
  split
    .filter(word => split.find(word) is some(at) and found[at] == role)
    .map(word => word.plain)
    .join(" ")
}

expect with_role("I never cook, but the cook slowly burned it", :verb) == "cook burned"

expect with_role("A smell of burnt toast filled the cracked hall", :naming)
  == "smell burnt toast cracked hall"

expect with_role("My back hurts every morning", :naming) == "back morning"
expect with_role("I saw Emily painting her sister's painting", :naming) == "emily sister's painting"
expect with_role("It rains and rains", :verb) == "rains"

test "every word has a role" (line: Text) {
  expect roles(words.split(line)).size == words.split(line).size
}
