import ./fixtures { census }
import ./wording

test "a version that strands exactly the allowed share is suggested, and one device more isn't" {
  (oldest, suggested) = each((10, "2.10"), (11, "2.9"))
  made = plan([census(0, [("2.10", 500), ("2.9", oldest), ("2.11", 500 - oldest)])], 10_000)
  expect "{made.candidates[made.suggested].version}" == suggested
}

test "with nothing allowed, only versions that nobody uses are retired" {
  made = plan([census(0, [("1", 0), ("2", 0), ("3", 1), ("4", 999_999_999_999)])], 0)
  expect "{made.candidates[made.suggested].version}" == "3"
}

test "a printed share is over the allowed share exactly when the devices are" (
  older: u32,
  newer: u32,
  allowed: Share,
) {
  made = plan([census(0, [("1", older), ("2", Int(newer) + 1)])], allowed)
  printed = share.parse(wording.stranded_share(made, made.candidates[1])) else panic("a share")
  expect (printed <= allowed) == (made.suggested == 1)
}

test "a last day looks incomplete if it has under three quarters of the devices of the one before" {
  (devices, is_short) = each((750, false), (749, true))
  expect plan([census(0, [("1", 1_000)]), census(1, [("1", devices)])], 0).looks_incomplete()
    == is_short
}
