test "each verdict's class is named for it, and has a color in the chart's style" {
  found = each<Verdict>(
    :slow,
    :held_back,
    :interrupted(:never_slow),
    :interrupted(:had_caught_up),
    :unclear,
    :on_pace,
    :ahead,
  )
  expect class_of(found) == found.label().replace(" ", "_")
  expect svg.document("", []).contains("\n.{class_of(found)} \{ color: ")
}
