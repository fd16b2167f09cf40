import ./rig { drilling, history_of, lag_of_100, pumping, settings_of }

test "a range of depths narrows the search to the times when they surfaced" {
  history = history_of(drilling, pumping)
  lags = settings_of(lag_of_100).lags
  expect times_between(history, lags, 1_010_000, 1_020_000) == (200_000, 300_010)
}
