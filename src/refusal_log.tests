test "a shard's next turn comes exactly a timeout after its last" {
  var log = RefusalLog(10s)
  start = MonotonicTime.distant_past()
  expect log.take_turn("east", start)
  expect not log.take_turn("east", start + 10s - 1ms) and log.take_turn("west", start + 1s)
  expect log.take_turn("east", start + 10s)
}
