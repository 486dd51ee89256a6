import ./fixtures { gift }

test "a batch is used from the day it arrives through the day it expires" {
  var needed: List<Units> = [4, 4, 5, 6, 4]
  track = Track.draw_down(gift(2, 1, 3), edit needed)
  expect track.used == [0, 4, 5, 6, 0]
  expect track.held == [0, 20, 16, 11, 0]
  expect track.unused == 5 and track.expires_in_forecast()
  expect needed == [4, 0, 0, 0, 4]
}

test "a batch that runs out leaves the rest of the need" {
  var needed: List<Units> = [6, 6, 6]
  track = Track.draw_down(gift(1, 0, 3), edit needed)
  expect track.used == [6, 4, 0] and track.unused == 0
  expect needed == [0, 2, 6]
  expect not track.expires_in_forecast()
}

test "a batch that expires before it arrives is never used" {
  var needed: List<Units> = [6, 6, 6]
  expect Track.draw_down(gift(1, 2, 1), edit needed).unused == 10
}
