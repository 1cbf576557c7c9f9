// Stands in for the loudspeaker in page tests.
import test_tabs { wait }
import ../speaker { Speaker }

// A speaker that runs on the test's clock, and is heard `delay` late.
pub shared type FakeSpeaker { pub delay: Duration = 0s, pub started_at: Moment? = none }

pub FakeSpeaker is Speaker {
  fn play(edit self, _samples: [i16]) -> Speaker.play {
    @started_at = Clock.now()
    :playing
  }

  // It's -1 when nothing is playing, which lets a test ask.
  fn position(self) -> Int {
    start = @started_at else return -1
    max((Clock.now() - start - @delay).ms(), 0)
  }

  fn stop(edit self) { @started_at = none }
}

// A fake's clock stands still during a wait, so the page needs one more frame to catch up with it.
pub fn listen(time: Duration) {
  wait(time)
  wait(20ms)
}
