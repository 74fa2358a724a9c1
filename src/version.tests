import ./fixtures { version }

test "versions are ordered by number, and not as text" {
  names = ["0", "0.9", "2", "2.0.1", "2.9", "2.9.1", "v2.9.10", "2.10", "2.100", "10.0"]
  first = each(0..names.size)
  second = each(0..names.size)
  expect version(names[first]).is_older_than(version(names[second])) == (first < second)
}

test "one version can be spelled in several ways, and prints as it was spelled" {
  name = each("2.9.0", "v2.9", "02.09.0.0")
  expect version(name).is_same_as(version("2.9"))
  expect "{version(name)}" == name
}

test "anything but numbers and dots is refused" {
  name = each("", "v", "2.", ".9", "2..9", "2.-9", "+2", "2.9-beta", "2.99999999999999999999")
  expect Version.parse(name) is none
}
