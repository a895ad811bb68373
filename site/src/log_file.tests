test "a file has a row for each minute, with the room's actual temperature" {
  readings = [
    Reading { power: 1560, cabinet: 2492 },
    Reading { power: 0, cabinet: -5, room_error: 803, is_door_open: true },
    Reading { power: 7, cabinet: -1800, room_error: -1601 },
    reading.missing,
  ]

  expect write(readings, 16).lines() == [
    "Minute,Power (W),Cabinet (C),Room (C),Door",
    "0,156.0,24.92,16.00,0",
    "1,0.0,-0.05,24.03,1",
    "2,0.7,-18.00,-0.01,0",
    "3,,,,",
  ]
}
