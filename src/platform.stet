// Platforms, such as iOS and Android, whose names match whatever their ASCII case.

const max_name_chars = 24

// Compare and order platforms by their keys, since `name` is only how the input spelled it.
pub type Platform { pub readonly key: Text, pub readonly name: Text }
  claim @key == @name.lower_ascii()

pub Platform is Shown {
  fn text(self) -> Text { @name }
}

pub table BadName | message: Str {
  too_long        | "a platform's name can't have over 24 characters"
  has_control     | "a platform's name can't have a control character"
}

// The one platform of counts that lack the column. In the log, it stands for every platform.
pub fn Platform.unnamed() -> Platform { Platform { key: "", name: "" } }

pub fn Platform.is_named(self) -> Bool { not @key.is_empty() }

pub fn Platform.is_same_as(self, other: Platform) -> Bool { @key == other.key }

pub fn Platform.is_called(self, name: Str) -> Bool {
  @is_named() and @key == name.trim().lower_ascii()
}

pub fn Platform.parse(name: Str) -> Platform {
  claim if succeeds { result.name == name }

  if name.char_count() > max_name_chars { fail BadName.too_long }
  if name.chars.any(char => char is '\u{0}'..='\u{1f}' | '\u{7f}'..='\u{9f}') {
    fail BadName.has_control
  }

  Platform { key: name.lower_ascii(), name }
}

expect Platform.parse(each("iOS", "IOS", "ios")).key == "ios"
expect Platform.parse("É TV").key == "É tv"
expect Platform.parse(each("W", "é", "鸿", "📱").repeat(24)) succeeds
expect Platform.parse(each("W", "é").repeat(25)) fails :too_long

expect Platform.parse(
  "a{each("\u{0}", "\t", "\n", "\u{1f}", "\u{7f}", "\u{9f}")}b"
) fails :has_control
