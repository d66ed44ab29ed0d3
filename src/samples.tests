// The layouts that the tests of several subjects use.

pub const hall_layout: [u8] = embed "../examples/hall.layout"

pub fn sample_hall_without_events() -> Text {
  hall_layout.utf8_lossy().lines().filter(line => not line.starts_with("at ")).join("\n")
}

pub const pair = "device desk id 1 rank 1; device amp id 2 rank 2; link desk amp"

pub const chain = """
  device desk id 1 rank 1
  device amp id 2 rank 2
  device mic id 3 rank 3
  link desk amp
  link amp mic
  """

pub const trio = "{chain}\ndelay 0ms 0ms"

// It needs a lifetime of 220ms, or 330ms with a link cut, or 4020ms with `loss 50%`.
pub const triangle = """
  device a id 1 rank 1
  device b id 2 rank 2
  device c id 3 rank 3
  link a b
  link b c
  link c a
  """

// The ring desk, left, far, right. `far` has the second best clock.
pub const ring_of_four = """
  device desk id 1 rank 1
  device left id 2 rank 3
  device right id 3 rank 3
  device far id 4 rank 2
  link desk left
  link desk right
  link left far
  link right far
  """

pub fn gps_chain(gps_rank: Int, changes: Str) -> Text {
  """
    device gps id 1 rank {gps_rank}
    device desk id 2 rank 3
    device backup id 3 rank 2
    device amp id 4 rank 9
    link gps desk
    link desk backup
    link backup amp
    delay 2ms 2ms
    {changes}
    """
}
