import ./plan/samples { mail }

test "an mbox gives back the messages that were put in it" (first: Text, others: [Text]) {
  messages = ([first] + others).map(body => concat([mail("Ann", "09:05", body), "Ann\n"]))
  var file = concat([each("", "\n", "\u{feff}", "\u{feff}\r\n")])
  for bytes in messages { mbox.write(mbox.Message { bytes }, edit file) }
  expect messages_in(file) == messages
}

test "any other file is one message, byte for byte" (text: Text) {
  file = concat([each("", "\u{feff}"), mail("Ann", "09:05", text)])
  expect messages_in(file) == [file]
}
