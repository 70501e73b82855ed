test "a client that falls too far behind is dropped, and the others aren't" {
  var mail = Mail.new()
  slow = mail.open()
  quick = mail.open()
  line = "x".repeat(1023)
  for _ in 0..600 {
    mail.send(slow, line)
    mail.send(quick, line)
    expect mail.collect(quick) == Delivery { text: "{line}\n" }
  }

  expected = "{line}\n".repeat(512) + "{book.fell_behind}\n"
  expect mail.collect(slow) == Delivery { text: expected, is_last: true }
}
