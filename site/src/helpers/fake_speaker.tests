// Stands in for the loudspeaker in page tests.
import test_tabs { wait }
import ../speaker { Speaker }

// It runs on the test's clock, and is heard `delay` late. One that's paused stays wherever
// `Playhead.skip_to` puts it.
pub shared type FakeSpeaker {
  pub delay: Duration = 0s,
  pub is_paused: Bool = false,
  pub started_at: Moment? = none,
  pub skipped: Int = 0,
}

pub FakeSpeaker is Speaker {
  fn play(edit self, _samples: [i16]) -> Speaker.play {
    @started_at = Clock.now()
    @skipped = 0
    :playing
  }

  // It's -1 when nothing is playing, which lets a test ask.
  fn position(self) -> Int {
    start = @started_at else return -1
    if @is_paused { @skipped } else { max((Clock.now() - start - @delay).ms(), 0) }
  }

  fn stop(edit self) { @started_at = none }
}

pub port Playhead {
  skip_to(time: Int)
}

pub FakeSpeaker is Playhead {
  fn skip_to(edit self, time: Int) { @skipped = time }
}

// A fake's clock stands still during a wait, so the page needs one more frame to catch up with it.
pub fn listen(time: Duration) {
  wait(time)
  wait(20ms)
}
