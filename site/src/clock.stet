// The time on this device, for the words that change as it passes.
pub var now = Clock.now()

task keep_time {
  loop {
    await sleep(10s)
    @now = Clock.now()
  }
}
