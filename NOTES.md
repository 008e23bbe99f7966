# Notes

## Rules that must always hold
1. A message is set aside only if all its text, passages and links included, appears in one that's
   kept.
2. A quotation that differs from its original in wording or subject is always shown, as a difference
   or a passage change. That includes one that changes or drops any of its original's own words, or
   replaces, swaps or moves a link.
3. A reconstructed message is always labeled as one.
4. No uploaded message is ever changed or destroyed. Every line of an uploaded file can be read back,
   apart from an mbox's separators, the blank lines before them, and its escapes.
5. The reading list changes only when an editor accepts a batch, and then just as the proposal that
   the editor named said it would.
6. Nobody outside the newsroom reads or adds anything.
7. The reading list hides no link and no attached message. A kept message's `text` shows its links,
   and an attached message's words can be read there, or else its carrier has a notice.
8. Only what was declared is taken out, and every stamp that's taken out is on its upload's entry.

## Batches and the reading list
- One server is one newsroom. Nobody joins by themselves, and every member may read every batch,
  accepted or not.
- A proposal goes out of date when its batch grows, another batch is accepted, or its boilerplate is
  set, even to what it was. Until there's a new one, its threads are shown as they were. Accepting one
  that's out of date gets 409, and so does accepting a batch that has none.
- An editor can't turn a batch down or overrule part of a proposal. A batch that isn't wanted is left
  unaccepted. One that's accepted says by whom and when.
- Each proposal judges the whole reading list afresh, so it may set aside a message that was kept
  before, or keep one that was set aside. Until one is accepted, the list keeps its old decisions, even
  after an upgrade. Each `text` and `changes` is still written afresh.
- A thread has the id of the first of its uploads to reach the reading list, so when a batch joins
  two threads, one id goes out of use.

## Uploads
- An upload is saved whole or not at all.
- A file is an mbox if it begins with a separator, and isn't in UTF-16. A separator is a line that begins
  with `From `, ends in a date such as `Thu Mar  4 09:05:00 2021`, with or without seconds or a zone, and
  has a header field right below it.
- An mbox is saved as its messages, without the separators, the empty line before each, or the one that
  ends it. `>From` is unescaped, even where that `>` marked a quotation.
- A printed message may be in UTF-8, or in UTF-16 with a byte order mark. Any other is read as
  Windows-1252, and counts as not fully decoded.

## A message's text
- "All its text" is a message's body, subject, attachments and asides. Sender, recipients and date
  needn't appear in the kept message, and nor need a link in them, so a thread still lists them for each
  that's set aside. Other header fields, and HTML's comments, styles and scripts, are only in the upload.
- An aside is a header field that has more than names, addresses or a date, a printed field that
  runs on below a short line or at the header's end, a raw field such as `Note:` that mail programs
  don't write, a sentence in place of a `Received:` stamp or an mbox's separator, or a picture's
  `alt` text. If the plain version has every picture's `alt` text in brackets, that's part of the body
  instead. A quotation that leaves out an aside has no difference.
- A few capitalized words in a sender, a list of recipients or a date are taken for part of it. So
  are a surname's particles, such as "de la", and words such as "of the" in a quoted name.
- `Organization:` is taken for a mail program's field, whatever it says. So is one of Exchange's, such as
  `msip_labels:`, if it has settings or codes and not a sentence.
- A message is always kept, with a `notice`, if:
  - it couldn't be fully decoded, or has writing outside its MIME parts;
  - it has another version, in HTML or plain, that differs from the one that's shown in words, their
    order or punctuation. The one that's shown may add bullets, emphasis marks, and links and pictures'
    names in brackets. Either may add a link that only repeats its address;
  - its HTML strikes words through, by `<s>`, `<strike>`, `<del>` or an element's own `line-through`;
  - an attached message would have the notice, or they're too many or too deep to read: over about
    10,000 parts, 50 forwards one within another, or 10 that are each encoded.
- A `message/rfc822` part is a quotation, and so is whatever it quotes or attaches. It's read just as if
  it had been uploaded, and its files and asides count as its carrier's too. Its header and body follow
  its carrier's own in `text`, and it's still listed in `files`. Every other attachment is only a file.

## Headings
- A heading is a line such as "On …, Ann wrote:", or an Outlook or forwarding header. A line that ends in
  "wrote:" isn't one if it reads as a sentence. A name in lower case with no address reads as one, so its
  quotation then has no sender.
- If a printed message has a line above its header, and that isn't a stamp, the header begins a
  quotation. So the message is kept, and is also shown as reconstructed.
- Blank lines between a printed header's fields don't end it before it has had its `Subject:`, even
  if they lack its `>` marks. They do if the fields below them repeat one that it has, or if they
  fall within a field. Fields that never reach a `Subject:` aren't joined across a blank line if one of
  them reads as a sentence.
- A last line such as "Cc: Mayor", a blank line above a quoted `From:`, stays in the writer's text,
  unless the fields above `From:` give a date.
- A subject that ends a printed header runs on to the next blank line if it's indented, or if its
  lines are full. Three or more that aren't indented, and that end as a sentence does, are taken for
  a subject and a paragraph, so a faithful quotation of such a subject shows a difference.
- A line that begins with a link continues a quoted header's field, or a line such as "On …, Ann".
  Links don't count toward such a line's length, or that of one that overflows its `>` marks.

## Originals, copies and reconstructions
- A message is set aside only for one that quotes it exactly or is a copy of it, and not for one that
  happens to have the same words, retitles it or changes one of its links.
- Of equal copies, the first is kept, unless a later one has more links. Two uploads that differ only in
  which lines they mark are copies, but two that have different links in one place aren't.
- If copies differ in their passages or links, the first that was uploaded is a quotation's original,
  so only its entry has `differences` and `passage_changes`. Those include a change to a link that only
  a later copy has, or only another full quotation of a missing message.
- A quotation that gives another sender or time is taken to be of another message, and is
  reconstructed. Where one sender is only a name and the other only an address, it's matched only if an
  id names the message, or their times agree to the minute, as those from two zones don't.
- A time that names no zone may be from any zone, and 3/4/2021 may be March 4 or April 3.
- An attached message is matched by its own `Message-ID`. A carrier that quotes nothing else replies to
  the first that it attaches. A reply with neither ids nor quotations joins the latest message on its
  subject that was sent to its writer.
- A missing message is reconstructed from its longest quotation, apart from marked lines. Its other
  versions are differences. It has the subject of the longest that prints one. Links don't count toward
  length, but of two that are as long, the one with more in its marked lines is taken, and then the one
  with more links that don't repeat an address.

## Wording and differences
- Case and punctuation are part of the wording, and a shortened quotation differs in it. White space and
  `>` marks at the start of a line aren't wording, and nor is a break after a word's hyphen or dash, or
  between Chinese or Japanese characters. A break anywhere else in a word shows as a difference.
- A `>` within a line is wording. One that begins a line stands for it, if it's between the same two
  words, and isn't one of the quotation's own marks.
- Marked lines are those behind `>`, or indented by `<blockquote>`, that have no heading. Dropping or
  changing them is a difference, whose `text` has them behind their marks. The same words, marked or
  not, are none.
- Marked lines are also read as a quotation. So they may be reconstructed, as from nobody, and are left
  out of the reconstruction around them. A change to them may be shown twice: for the message that
  they're in, and for the one that they seem to quote.
- A quotation is `rearranged` only if it has its original's words and quotes just as much in turn.
  If it also changes or shortens what it quotes, only that is shown as a difference.
- A printed subject is compared without its wrapping and marks such as `Re:`, `Fwd:` and `[EXTERNAL]`,
  even if it's only a mark or its original has none. "(no subject)", a list's tag, and marks such as `TR:`
  and `RV:` make it another subject. Two quotations share a difference only if they print the same marks.
- A difference's `text` and `changes` have no passages. Its `text` has the links of the first
  quotation that it's `quoted_in`, and its `changes` mark only those changed on a word that's the same.
  A run that both versions share has a space only where both have white space.
- A long original with very many differences shows the later ones without `kind` and `changes`.

## Links
- A link is `<`, then `mailto:`, `tel:`, `http://` or `https://` in any case, and then anything but white
  space, up to its `>`. The white space just before it goes with it, and it may follow another or stand
  within one. Anything else is wording, such as a link that's broken across lines, or `<cy@city.example>`.
- In a subject or a stamp, a link is wording. In the rest of a heading, it isn't compared.
- In HTML, each `href`, a `mailto:` included, is written as a link after its label, unless the label
  has it already. Then that address counts as having a link that repeats it.
- Two links are the same if they differ only in their scheme's case, or if both repeat the address
  before them, as with `http://` and `https://`.
- Adding or leaving out a link, in a body, a quotation, an attached message or a passage, is no change.
  Nor is moving one past its word's closing punctuation. Any other move is, even within a word. A
  changed link outside passages is a `reworded` difference.
- If a quotation changes a link that its original has in a passage, the passage is shown as `added`, with
  the new link after its text. A link below a passage counts as the passage's if both have that passage.

## Stamps and passages
- A field that's left out of a batch's boilerplate is empty or false.
- A stamp or a passage matches only whole lines, which may have blank lines among them, by the same rule
  as wording. Where matches overlap, the earliest wins, and then the longest. Of two stamps that match
  just the same lines, the first that's declared is counted.
- Stamps apply only to their own batch, whose uploads are read as if those lines weren't there. A stamp
  needs a letter outside `{n}`, since a bare page number couldn't be told from an amount.
- A stamp is a line of the upload, or of a body that's in HTML or is encoded. Behind a `>` mark it's
  ordinary wording. It's listed as it was printed, without the white space at the ends of its lines.
- With `owner_line`, a single line above a printed header is a stamp, but not in raw mail or an attached
  message. Blank lines and rules of underscores around it are dropped, and aren't listed.
- A proposal applies its batch's passages, and every accepted batch's, to all uploads.
- A passage has five words or more, and each Chinese or Japanese character counts as one. Its lines all
  have to be behind as many `>` marks, so that it's one writer's.
- Marks and links in a passage's declaration are ignored. Passages with the same words are one, whose
  `text` is the first that was accepted.
- A passage change compares a quotation's lines with its original's, and not those that they quote under
  a heading. It isn't counted as a difference. A quotation that has nothing but a passage is still a
  quotation. A reconstruction has no passages, so any in its quotations are `added`.
- In an unmarked (Outlook) quotation, a disclaimer that the replier's server put at the very bottom
  shows as a difference of the oldest quoted message, or as its passage change if it's declared.
- A proposal's `boilerplate` has its batch's `owner_line` and `stamps`, and all the `passages` in force.
  Each has its `text`, and the number of `uploads` in which it was found. For a passage, that counts the
  whole reading list's as well as the batch's.
