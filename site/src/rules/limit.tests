// The claims about the limit read the same constants as the check, so they'd follow a change to
// one.
test "the full limit is the one that README.md gives" {
  expect full_limit == Limit { tilts: 8, positions: 20_000 }
}
