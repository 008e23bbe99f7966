# Notes

## Rules that must always hold
1. A message is set aside only if all its text, passages and links included, appears in one that's
   kept.
2. A quotation that differs from its original in wording or subject is always shown, as a difference
   or a passage change. That includes one that changes or drops any of its original's own words, or
   replaces, swaps or moves a link.
3. A reconstructed message is always labeled as one.
4. No uploaded message is ever changed or destroyed. Every line of an uploaded file can be read back,
   apart from an mbox's separators, the blank lines before them, and its escapes.
5. The reading list changes only when an editor accepts a batch, and then just as the proposal that
   the editor named said it would.
6. Nobody outside the newsroom reads or adds anything.
7. The reading list hides no link and no attached message. A kept message's `text` shows its links,
   and an attached message's words can be read there, or else its carrier has a notice.
8. Only what was declared is taken out, and every stamp that's taken out is on its upload's entry.

## Other rules
- One server is one newsroom. Nobody joins by themselves, and every member may read every batch,
  accepted or not.
- An editor can't turn a batch down or overrule part of a proposal. A batch that isn't wanted is left
  unaccepted, and an acceptance can't be undone. So after an upgrade, the reading list keeps its old
  decisions until another batch is accepted. Each `text` and `changes` is still written afresh, so it
  has today's spacing, and HTML's `mailto:`.
- "All its text" is a message's body, subject, attachments and asides. Sender, recipients and date
  needn't appear in the kept message, so a thread still lists them for each that's set aside. Other
  header fields, and HTML's comments, styles and scripts, are only in the upload. So a message can be
  set aside with a sentence in `Follow-up:` or `Organization:`, or a few capitalized words in `To:`.
- A shortened quotation differs in wording, since leaving out a "not" changes the meaning.
- Case and punctuation are part of the wording. White space and `>` marks at the start of a line
  aren't, and nor is a break after a word's hyphen or dash, or between Chinese or Japanese
  characters. A break anywhere else in a word, such as a long address, shows as a difference. A link
  that's added or left out, in a body, a quotation or an attached message, doesn't.
- A `>` within a line is wording. One that begins a line stands for it, if it's between the same two
  words, and isn't one of the quotation's own marks.
- A message is set aside only for one that quotes it exactly or is a copy of it, and not for one that
  happens to have the same words. Of equal copies, the first is kept, unless a later one has more
  links. Two that have different links in one place aren't copies.
- If copies differ in their passages or links, the first that was uploaded is a quotation's original,
  so only its entry has `differences` and `passage_changes`. Those include a change to a link that only
  a later copy has, or only another full quotation of a missing message.
- A message that couldn't be fully decoded is always kept, with a `notice`. So is one with
  writing outside its MIME parts, or with another version, in HTML or plain, that differs from the
  one that's shown in words, their order or punctuation. The one that's shown may add bullets,
  emphasis marks, and links and pictures' names in brackets. Either may add a link that only repeats
  its address.
- Strike-through gets the notice only if it has words in it, and not if it comes from a style sheet.
- An attached message is read just as if it had been uploaded, and its files and asides count as its
  carrier's too. It's matched by its own `Message-ID`. A carrier that quotes nothing else replies to
  the first that it attaches.
- A carrier has the notice if an attached message would, or if they're too many or too deep to read:
  over about 10,000 parts, 50 forwards one within another, or 10 that are each encoded.
- A printed message may be in UTF-8, or in UTF-16 with a byte order mark. Any other is read as
  Windows-1252, and counts as not fully decoded.
- An aside is a header field that has more than names, addresses or a date, a printed field that
  runs on below a short line or at the header's end, a raw field such as `Note:` that mail programs
  don't write, a sentence in place of a `Received:` stamp or an mbox's separator, or a picture's
  `alt` text. It has to appear in the kept message. If the plain version has every picture's `alt`
  text in brackets, that's part of the body, and isn't an aside.
- A few capitalized words in a sender, a list of recipients or a date are taken for part of it. So
  are a surname's particles, such as "de la", and words such as "of the" in a quoted name.
- A raw field with a hyphen in its name is taken for a mail program's, whatever it says. So is one of
  Exchange's, such as `msip_labels:`, if it has settings or codes and not a sentence.
- A quotation that gives another sender or time is taken to be of another message, and is
  reconstructed. So is one with wholly other words, whole hours apart, if no id or zone settles it:
  "Approved." at 14:05, quoted as "Denied." at 9:05, is a reconstruction in another thread.
- If a printed message has a line above its header, and that isn't a stamp, the header begins a
  quotation. So the message is kept, and is also shown as reconstructed.
- Blank lines between a printed header's fields don't end it before it has had its `Subject:`, even
  if they lack its `>` marks. They do if the fields below them repeat one that it has, or if they
  fall within a field.
- A last line such as "Cc: Mayor", a blank line above a quoted `From:`, stays in the writer's text,
  unless the fields above `From:` give a date. Fields that never reach a `Subject:` aren't joined
  across a blank line if one of them reads as a sentence.
- A quotation is `rearranged` only if it has its original's words and quotes just as much in turn.
  If it also changes or shortens what it quotes, only that is shown as a difference.
- Two uploads that differ only in which lines they mark are copies.
- A change to marked lines with no heading may be shown twice: for the message that they're in, and for
  the one that they seem to quote.
- A line that ends in "wrote:" isn't a heading if it reads as a sentence. A name in lower case with
  no address reads as one, so its quotation then has no sender.
- A time that names no zone may be from any zone, and 3/4/2021 may be March 4 or April 3.
- In an unmarked (Outlook) quotation, a disclaimer that the replier's server put at the very bottom
  counts as part of the oldest quoted message. So it shows there as a difference, or as a passage
  change if it's declared.
- A missing message is reconstructed from its longest quotation, apart from marked lines. Its other
  versions are differences. It has the subject of the longest that prints one. Links don't count toward
  length, but of two that are as long, the one with more in its marked lines is taken, and then the one
  with more links that don't repeat an address.
- No more marks are ignored in a subject. So a quotation that prints "(no subject)" for none, a
  list's tag, or a mark such as `TR:` or `RV:`, is `retitled`, and its original isn't set aside for it.
- A printed subject that's only a mark, such as `Re:`, is compared like any other, and so is one
  whose original has none. Two quotations share a difference only if they print the same marks.
- A subject that ends a printed header runs on to the next blank line if it's indented, or if its
  lines are full. Three or more that aren't indented, and that end as a sentence does, are taken for
  a subject and a paragraph, so a faithful quotation of such a subject shows a difference.
- The rest of a heading makes no difference, and nor does leaving out an aside.
- A reply with neither ids nor quotations joins the latest message on its subject that was sent to
  its writer.
- A thread has the id of the first of its uploads to reach the reading list, so when a batch joins
  two threads, one id goes out of use.
- A later batch may set aside a message that was kept before, or keep one that was set aside. Each
  proposal judges the whole reading list afresh, and until one is accepted the list stays as it was.
- An upload is saved whole or not at all. An mbox is saved as its messages, without their separator
  lines, and with `>From` unescaped, even where that `>` marked a quotation. The empty line that ends
  it goes too, like one before a separator. One in UTF-16 isn't split.
- In `changes`, a run that both versions share has a space only where both have white space.
- A long original with very many differences shows the later ones without `kind` and `changes`.
- A stamp or a passage may have blank lines within it, and is spaced and wrapped by the same rule as
  wording. Of two stamps that match just the same lines, the first that's declared is counted.
- A stamp is a line of the upload, or of a body that's in HTML or is encoded. Behind a `>` mark it's
  ordinary wording. It's listed without the white space at the ends of its lines.
- `owner_line` doesn't apply to raw mail or to an attached message. The rules of underscores around
  the owner's line are dropped, and aren't listed.
- A passage's lines all have to be behind as many `>` marks, so that it's one writer's. Any marks in
  its declaration are ignored. In counting its five words, each Chinese or Japanese character is one.
- Passages with the same words are one passage, whose `text` is the first that was accepted. Its
  `uploads` count the whole reading list's as well as the batch's.
- A passage change compares a quotation's own lines with its original's, and not those that they
  quote under a heading. A quotation that has nothing but a passage is still a quotation.
- A difference's `text` and `changes` have no passages. Its `text` has the links of the first
  quotation that it's `quoted_in`, and its `changes` mark only those changed on a word that's the same.
- A quotation that leaves out a link has no difference, but the link may be the only place that gives
  an address, so its message is kept. It's set aside if the link only repeats the address just before
  it, as `ann@city.example<mailto:ann@city.example>` does.
- An address in brackets with no `mailto:` is wording. So `Cy <cy@city.example>` differs from a
  `mailto:` link on "Cy" in mail that's only in HTML.
- Any link that's only added is excused, wherever it leads. So is one that only moves past its word's
  closing punctuation. A link in a heading isn't compared, unless it's in the subject.
- A passage that's declared with a link is found in mail that lacks it.
- A link's scheme may be in any case, but the rest has to be exact. Two links that both repeat the
  address before them are the same, as with `http://` and `https://`.
- A line that begins with a link continues a quoted header's field, or a line such as "On …, Ann".
  Links don't count toward such a line's length, or that of one that overflows its `>` marks.
- A link in an upload's own header is part of its field, so one in `To:` needn't be in the kept message.
- Passages that differ only in their links are one. If a quotation changes a link that its original
  has in one, the passage is shown as `added`, with the new link after its text. A link below a
  passage counts as the passage's if both have that passage.
- Setting a batch's boilerplate puts its proposal out of date even if nothing changes. Until there's a
  new one, its threads are shown as they were.
