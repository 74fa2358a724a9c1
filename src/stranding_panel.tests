import ./fixtures { census }

test "each version has a row with its count, and only safe ones are left of the limit" {
  today = census(0, [("2.8", 1), ("2.9", 1_999), ("2.10", 8_000), ("2.11", 90_000)])
  picture = svg.document("", [[draw(retirement.plan([today], 20_000))]])
  expect picture.count("class='ink safe'") == 3 and picture.count("class='ink unsafe'") == 1
  expect picture.contains("y='145' width='590' height='21' class='suggested'")  // 2.10's row.
  expect picture.contains("cx='84' cy='197.5' r='4.5' class='ink safe'><title>2.8 would strand 0<")
  expect picture.contains(
    "cx='234' cy='134.5' r='4.5' class='ink unsafe'><title>2.11 would strand 10,000<"
  )
}

test "every share is on the axis, and on the right side of the limit" (
  part: Share,
  allowed: Share,
) {
  (x, limit) = (x_of(part, allowed), x_of(allowed, allowed))
  expect axis_left <= x <= axis_right
  expect if part <= allowed { x <= limit } else { x >= limit }
}
