// App versions, which are ordered by their numeric parts.

// `parts` has no trailing zeros, so 2.9 and 2.9.0 are one version. Compare versions by their parts,
// since `name` is only how the input spelled it.
pub type Version { pub readonly parts: List<u64>, name: Text }

pub Version is Shown {
  fn text(self) -> Text { @name }
}

pub Version is FromText {
  misfit = "must be a version such as 2.10.1"
  fn read(text: Str) -> Version? { Version.parse(text) }
}

// Reads numbers with dots between them, as in 2.10.1 or v2.10.1.
pub fn Version.parse(name: Str) -> Version? {
  var parts = List<u64>()
  for digits in name.trim_prefix("v").split('.') { parts.push(try digits.to_u64()) }
  while parts.last() is some(0) { _ = parts.pop() }
  Version { parts, name }
}

pub fn Version.is_older_than(self, other: Version) -> Bool {
  // The first part that differs decides, and a version comes before any that extends it.
  claim result == any at in 0..other.parts.size {
    at <= @parts.size
      and @parts[..at] == other.parts[..at]
      and (at == @parts.size or @parts[at] < other.parts[at])
  }

  @parts < other.parts
}

pub fn Version.is_same_as(self, other: Version) -> Bool { @parts == other.parts }

pub proof fn order_is_total(a: Version, b: Version, c: Version) {
  claim not (a.is_older_than(b) and b.is_older_than(a))
  claim a.is_older_than(b) or b.is_older_than(a) or a.is_same_as(b)
  claim if a.is_older_than(c) { a.is_older_than(b) or b.is_older_than(c) }
}
