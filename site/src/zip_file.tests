import codec

fn moment(text: Str) -> Moment { time.parse(text) else panic("it's a time") }

test "two files give the bytes that Python's zipfile does" {
  var writer = ZipWriter(moment("2027-01-08T22:39:59Z"))
  var written = writer.add("a.txt", "hello")
  written += writer.add("b", "")
  expect codec.hex(written + writer.ending())
    == [
      "504b0304140000000000fdb4285e86a61036050000000500000005000000612e74787468656c6c6f504b0304",
      "140000000000fdb4285e0000000000000000000000000100000062504b01021400140000000000fdb4285e86",
      "a610360500000005000000050000000000000000000000000000000000612e747874504b0102140014000000",
      "0000fdb4285e00000000000000000000000001000000000000000000000000002800000062504b0506000000",
      "000200020062000000470000000000",
    ].join("")
}

test "a clock that's outside the format's years gives the nearest of them" {
  expect ZipWriter(moment("1970-01-01T00:00:00Z")).stamp == 0x0021_0000
  expect ZipWriter(moment("2500-12-31T23:59:59Z")).stamp == 0xff9f_bf7d
}
