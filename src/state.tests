import ./rules/changes { is_allowed }

test "the limits are those of NOTES.md, and count characters" {
  over = each(0, 1)
  expect (UserName.of("é".repeat(100 + over)) is none) == (over == 1)
  expect (Title.of("é".repeat(200 + over)) is none) == (over == 1)
  expect (Note.of("é".repeat(2_000 + over)) is none) == (over == 1)
  expect (StaleAfter.of(each(1 - over, 30 + over)) is none) == (over == 1)
}

test "only a lead can say when items go stale" {
  expect is_allowed("ann", :lead, current => { current.stale_after = 5 })
  expect not is_allowed("ann", current => { current.stale_after = 5 })
}
