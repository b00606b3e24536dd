// Notices that the machine has slept. The steady clock stops during a sleep, and the wall clock
// doesn't. Setting the date looks the same, and is treated the same.

// The clocks aren't read at quite the same instant.
const tolerance = 2s

pub data Reading { wall: Moment, steady: MonotonicTime }

pub fn read() -> Reading {
  claim last Clock.now returned wall and result.wall == wall
  claim last Clock.monotonic returned steady and result.steady == steady

  Reading { wall: Clock.now(), steady: Clock.monotonic() }
}

pub fn Reading.has_jumped_since(self, earlier: Reading) -> Bool {
  spec slept = (@wall - earlier.wall) - (@steady - earlier.steady)
  claim result == not (-2s <= slept <= 2s)

  ((@wall - earlier.wall) - (@steady - earlier.steady)).abs() > tolerance
}
