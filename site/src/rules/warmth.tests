fn after_seconds(seconds: Int, start: Warmth, exposure: Exposure) -> Int {
  var warmth = start
  for _ in 0..seconds * 60 { warmth = after_tick(warmth, exposure) }
  degrees(warmth)
}

const basking = Exposure { sunshine: 100, posture: :resting, is_on_snow: false }

test "three seconds of basking warm a frozen body most of the way" {
  expect after_seconds(3, 0, basking) == 30
  expect after_seconds(20, 0, basking) == 32
}

test "crawling, shade and snow each hold the warmth down" {
  expect after_seconds(60, hottest, Exposure { ..basking, posture: :crawling }) == 9
  expect after_seconds(60, hottest, Exposure { ..basking, sunshine: 0 }) == 2
  expect after_seconds(60, hottest, Exposure { ..basking, is_on_snow: true }) == 15
}

test "a curled body keeps its heat, even on snow" {
  exposure = Exposure { sunshine: 0, posture: :curled, is_on_snow: true }
  expect after_seconds(4, hottest, exposure) == 28
  expect after_seconds(4, hottest, Exposure { ..exposure, posture: :crawling }) == 14
}

test "the pace runs from a creep to full speed" {
  expect pace(0) == 11 and pace(16_000) == 55 and pace(hottest) == 100
}
