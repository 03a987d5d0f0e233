fn is_within(a: Integer, b: Integer, parts: Int) -> Bool {
  a.sub(b).abs().compare(Integer.from_int(parts)) <= 0
}

test "the cosine and sine of whole quarter turns are exact" {
  quarters = each(-8..=8)
  (cosine, sine) = [(1, 0), (0, 1), (-1, 0), (0, -1)][quarters.floor_mod(4)]
  expect cosine_and_sine(Degrees(quarters * 90)) == (one.mul_int(cosine), one.mul_int(sine))
}

test "other angles are right to 59 digits" {
  half = divide(one, Integer.from_int(2))
  expect is_within(cosine_and_sine(each(60, -60, 420, -660)).0, half, 10)
  expect is_within(cosine_and_sine(each(30, 150, -210, 510)).1, half, 10)
}
