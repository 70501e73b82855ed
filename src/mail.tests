test "a client that falls too far behind is dropped, and the others aren't" {
  var mail = Mail.new()
  slow = mail.open()
  quick = mail.open()
  line = "x".repeat(1023)
  for _ in 0..600 {
    mail.send(slow, line)
    mail.send(quick, line)
    expect mail.collect(quick) == Delivery { text: "{line}\n" }
  }

  expected = "{line}\n".repeat(512) + "{book.fell_behind}\n"
  expect mail.collect(slow) == Delivery { text: expected, is_last: true }
}

test "a new client never gets an earlier one's number, or their mail" {
  var mail = Mail.new()
  gone = mail.open()
  staying = mail.open()
  for client in [gone, staying] { mail.send(client, "psst") }
  mail.close(gone)

  newcomer = mail.open()
  expect newcomer != gone and newcomer != staying
  expect mail.collect(newcomer).text == "" and mail.collect(staying).text == "psst\n"
}
