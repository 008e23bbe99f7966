const reply = "From: Bo\nSubject: Re: Bill\n\nDone.\n> Who signed?\nI did.\n> Pay it\n> today."

fn is_in_reply(text: Str) -> Bool { Message(reply).has_all_text(1, Message(text)) }

expect is_in_reply("From: Ann\nSubject: Bill\n\nWho signed? Pay it today.")

test "a message has text that the reply lacks" {
  text = each(
    "Subject: Bill\n\nWho signed? Pay it today. Or else.",
    "Subject: Bill\n\nPay it today. Who signed?",
    "Subject: Bill\n\nWho signed?\n> An older message",
    "Subject: Bill is overdue\n\nWho signed? Pay it today.",
    "Subject: Bill\nAttachments: bill.pdf\n\nWho signed? Pay it today.",
    "Content-Type: multipart/mixed; boundary=b\n\n--b\n\nWho signed?\n--b\nContent-Type: image/png\n\nx\n--b--",
    "Content-Type: multipart/mixed; boundary=b\n\n--b\n\nWho signed?",
  )
  expect not is_in_reply(text)
}

test "an attached file has to have the same contents, and not just the same name" {
  mail = "Content-Type: application/pdf; name=bill.pdf\n\n"
  expect Message(mail + "500").has_all_text(0, Message(mail + "500"))
  expect not Message(mail + "500").has_all_text(0, Message(mail + "900"))
}

// The claims only say when `has_all_text` may be true, so one that always said no would meet them.
test "any message that's fully read has all of its own text" (text: Text, has_id: Bool) {
  message = Message(if has_id { "Message-ID: <1@city>\n{text}" } else { "From: Ann\n{text}" })
  expect message.has_all_text(0, message) == message.is_fully_read
}
