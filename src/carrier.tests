test "the first timeouts of checks are spread from 2 to 3 seconds" {
  timeouts = List.filled_by(1000, _ => random_ack_timeout())
  expect timeouts.any(timeout => timeout < 2.1s) and timeouts.any(timeout => timeout > 2.9s)
}
