// App versions, which are ordered by their numeric parts.

// `parts` has no trailing zeros, so 2.9 and 2.9.0 are one version. Compare versions by their parts,
// since `name` is only how the input spelled it.
pub type Version { pub readonly parts: List<u64>, pub readonly name: Text }
  claim @parts.last() != 0
  claim spells(@name, @parts) and @parts == parts_of(@name)

// The text between the dots of a version's name.
pub spec fn numerals(name: [u8]) -> List<[u8]> { (name.strip_prefix("v") else name).parts('.') }

pub spec fn parts_of(name: [u8]) -> [u64] {
  opaque
  without_trailing_zeros(values_of(numerals(name)))
}

spec fn values_of(numbers: [[u8]]) -> [u64] {
  claim result.size == numbers.size
  claim every at, digits in numbers {
    value = value_of_digits(digits, 10)
    if 0 <= value < 1 << 64 { result[at] == value }
  }

  last = numbers.last() else return []
  value = value_of_digits(last, 10)
  values_of(numbers[..numbers.size - 1]) + [if 0 <= value < 1 << 64 { u64(value) } else { 0 }]
}

spec fn without_trailing_zeros(parts: [u64]) -> [u64] {
  if parts.last() == 0 { without_trailing_zeros(parts[..parts.size - 1]) } else { parts }
}

// Each part is the value of its numeral, and any further numerals are zeros.
pub spec fn spells(name: Str, parts: [u64]) -> Bool {
  parts.size <= numerals(name).size
    and every at, digits in numerals(name) { value_of_digits(digits, 10) == (parts.get(at) else 0) }
}

pub Version is Shown {
  fn text(self) -> Text { @name }
}

pub Version is FromText {
  misfit = "must be a version such as 2.10.1"
  fn read(text: Str) -> Version? { Version.parse(text) }
}

spec fn is_number(digits: [u8]) -> Bool {
  digits.size > 0
    and (every byte in digits { '0' <= byte <= '9' })
    and value_of_digits(digits, 10) < 1 << 64
}

// Reads numbers with dots between them, as in 2.10.1 or v2.10.1.
pub fn Version.parse(name: Str) -> Version? {
  claim (result is not none) == every digits in numerals(name) { is_number(digits) }
  claim if result is some(version) { version.name == name }

  var parts = List<u64>()
  for digits in name.trim_prefix("v").split('.') {
    invariant parts.size <= numerals(name).size
      and _rest.remaining() == numerals(name)[parts.size..]
    invariant every at, value in parts {
      is_number(numerals(name)[at]) and value == value_of_digits(numerals(name)[at], 10)
    }

    parts.push(try digits.to_u64())
  }

  while parts.last() is some(0) {
    invariant without_trailing_zeros(parts) == parts_of(name)

    _ = parts.pop()
  }

  Version { parts, name }
}

pub fn Version.is_older_than(self, other: Version) -> Bool {
  // The first part that differs decides, and a version comes before any that extends it.
  claim result == any at in 0..other.parts.size {
    at <= @parts.size
      and @parts[..at] == other.parts[..at]
      and (at == @parts.size or @parts[at] < other.parts[at])
  }

  @parts < other.parts
}

pub fn Version.is_same_as(self, other: Version) -> Bool { @parts == other.parts }

pub proof fn order_is_total(a: Version, b: Version, c: Version) {
  claim not (a.is_older_than(b) and b.is_older_than(a))
  claim a.is_older_than(b) or b.is_older_than(a) or a.is_same_as(b)
  claim if a.is_older_than(c) { a.is_older_than(b) or b.is_older_than(c) }
}

// The number at one place in the version's name, which is 0 beyond its end.
pub spec fn Version.number_at(self, at: Int) -> Int {
  digits = numerals(@name).get(at) else return 0
  value_of_digits(digits, 10)
}

// As the names are written, the first number that differs decides, and a missing one counts as 0.
pub proof fn names_are_ordered_by_number(a: Version, b: Version) {
  spec places = max(numerals(a.name).size, numerals(b.name).size)

  claim a.is_older_than(b) == any at in 0..places {
    a.number_at(at) < b.number_at(at)
      and every left in 0..at { a.number_at(left) == b.number_at(left) }
  }

  claim a.is_same_as(b) == every at in 0..places { a.number_at(at) == b.number_at(at) }
}
