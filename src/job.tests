test "the delay doubles from ten seconds to an hour" {
  expect [0, 1, 2, 8, 9, 99].map(failures => retry_delay(failures))
    == [10s, 20s, 40s, 2560s, 1h, 1h]
}
