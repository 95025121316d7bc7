// Times work that takes milliseconds.

const passes = 20

// `checksum` adds up what the passes returned, so that two builds can be seen to agree.
pub data Timing { median_ms: F64, checksum: Int }

// `work` is given the pass's number and each result is used, so that no pass can be left out.
pub fn time(work: fn(Int) -> Int) -> Timing {
  var checksum = 0
  micros = List.filled_by(passes, pass => {
    start = Clock.monotonic()
    checksum = checksum +% work(pass)
    (Clock.monotonic() - start).micros()
  })

  Timing { median_ms: F64(micros.sorted()[passes / 2]) / 1000.0, checksum }
}
