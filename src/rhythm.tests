import /tests/shorthand { voice }

test "dots add a half, a quarter and an eighth" {
  lengths = spans(voice("c4/4 c4/4. c4/4.. c4/4...")).map(span => span.length())
  expect lengths == [8, 12, 14, 15].map(n => n * value_ticks(:thirty_second))
}

test "any tuplet ends exactly with the plain notes that it stands for" {
  count = each(1..=24)
  dots = ".".repeat(each(0..=3))
  tuplet = spans(voice("{count}:2( {"c4/128{dots} ".repeat(count)})"))
  expect tuplet[count - 1].end == spans(voice("c4/64{dots}"))[0].end
}

test "a voice fits up to the barline and no further" {
  time = TimeSignature { beats: 2, unit: :quarter }
  expect fits(voice("3:2( c4/8 c4/8 c4/8 ) r/4"), time)
  expect fits(voice("c4/8"), time)
  expect not fits(voice("c4/2 c4/128"), time)
}
