import json { Json }

data File { visit: Visit }
File is Json

test "a visit with no arrival is saved with zero, and read from that or from nothing" {
  untimed = File { visit: Visit { id: "a", attempt: 1, is_closed: true } }
  start = `{"visit":{"id":"a","attempt":1,"is_closed":true`
  with_zero = start + `,"arrival":{"restarts":0,"uptime":0}}}`
  expect json.encode(untimed) == with_zero
  expect json.decode<File>(each(with_zero, start + `}}`)) == untimed
}

test "a visit's arrival is read back as it was saved" {
  came = each(Arrival { uptime: 1 }, Arrival { restarts: 1 })
  timed = File { visit: Visit { id: "a", attempt: 0, arrival: came } }
  expect json.decode<File>(json.encode(timed)) == timed
}
