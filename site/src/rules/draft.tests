import ./sea_shape { expect_well_formed }

test "a draft is in one piece, with a cloud, and no larger than The Outer Bank" (
  number: u16,
  draft: u16,
) {
  expect_well_formed(draft_sea(number, draft))
}

test "a number gives one to four curtains" {
  expect Set.of(List.filled_by(100, number => curtains_for(number))) == Set.of([1, 2, 3, 4])
}
