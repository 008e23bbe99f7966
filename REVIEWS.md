# Reviews

Of the bugs below, those that are still open are the first review's 7, and the second's 4 to 8, apart
from the wrapped `>` in its 7. The first review's first two gaps are closed too.

## 2027-01-07, at df05aee

Tried on the built server: the ticket's eight cases; links with passages, headings, copies, inline
answers, HTML and attached messages; 120,000 random messages of brackets, links and odd spaces;
400,000 links in one message; an mbox doubled and cut short; a stranger, another reporter, a repeated
write, six acceptances at once, and a kill and restart. Nothing panicked, and no upload was lost. A
full list with a link in every 9 bytes was accepted, though it took 57 s and the server reached 4.7 GB.

Below, Ann's, Bo's and Cy's messages have the headers of TICKET.md's cases. `<A>` stands for
`<https://pay.city.example/17>`, and `<E>` for `<https://evil.example/17>`.

### Bugs, worst first

1. **A short inline answer is credited to the person who's quoted.** Upload just Bo's, ending:

       On Mar 4, 2021, at 9:05 AM, Ann Lee wrote:
       > 1. Approve the payment of $40,000 to the harbor contractor today
       No, never.
       > 2. Pay the invoice
       Done.

   - Right: "No, never." has no `>` mark, so it's Bo's, and isn't in Ann's reconstruction.
   - Seen: her reconstruction says "…contractor today\nNo, never.\n2. Pay the invoice". If hers is
     uploaded too, it's kept, with a false `reworded` difference that adds "No, never."
   - It's the same under a long question that ends in `?"`. An added link brings it on too:
     `> 1. Send it to ann.lee@city.example` is read rightly, but not with
     `<mailto:ann.lee@city.example>` after it, which the ticket says makes no difference.

2. **A link that's replaced in a declared passage may not be shown.** README.md says that it's a
   passage change whose `text` ends in the new link, and rule 2 that it's always shown.
   - Declare "Pay all city invoices only at our portal". Ann's body is "Please pay by Friday.", and
     then the passage with `<A>` at its end. Bo quotes it with `<E>` instead, wrapped onto the next
     line. Seen: both are kept, with no difference and no passage change. It's the same if only Ann's
     link is wrapped. With neither wrapped, it's shown.
   - Declare "Pay all city invoices only at our portal and nowhere else." Ann's isn't uploaded. Bo
     quotes it with `portal<A>`, and Cy with `portal<E>`. Seen: the reconstruction has one passage
     change, `quoted_in` both, with neither link. With nothing declared, it has a difference.

3. **Two links that trade places aren't shown, and the original is set aside.** Ann writes
   `Vote here: Approve<https://v.example/yes>/Reject<https://v.example/no> by Friday.`, and Bo quotes
   it with the two links swapped.
   - Right: a `reworded` difference, and both kept, since each link is "put in place of another".
   - Seen: Ann's is set aside with no difference, so the reading list has only the wrong version. It's
     the same for two links on lines of their own, below "Accounts for the deposit and the refund:".

4. **Outlook's mail in both plain and HTML isn't thinned if a link's label has a dot.** Ann's is
   `multipart/alternative`, with `See www.city.example<http://www.city.example> today.` and
   `See <a href="http://www.city.example">www.city.example</a> today.` Bo quotes the plain one exactly.
   - Right: Ann's is set aside. The versions agree, and NOTES.md lets the plain one have links.
   - Seen: it's kept, with "The upload may say more than is shown here." So a web address in a
     signature would keep all of its writer's mail. It's the same for
     `budget.xlsx<https://c.example/s>`. With a space before the link, it's set aside.

5. **A `mailto:` link in HTML makes a false difference.** Ann's is HTML:
   `Please ask <a href="mailto:cy@city.example">Cy</a> for the survey.` Bo quotes it as Outlook does,
   with `Cy<mailto:cy@city.example>`.
   - Right: set aside, with no difference, since it has the same words and the same link.
   - Seen: kept, with a `shortened` difference that removes `<cy@city.example>`.
   - If Ann's is plain with no link, and Bo's HTML adds that one, it's `reworded`, though the ticket
     excuses an added link. An `http://` link there is excused.

6. **Wrapping a passage's last link makes a false difference.** Declare the first passage of bug 2.
   Ann's ends in `ann@city.example<mailto:ann@city.example>`, a blank line, and the passage with `<A>`
   at its end. Bo leaves out the first link, and wraps `<A>` onto the next line.
   - Right: set aside, with no difference. A line break before a link goes with it, and the other
     link only repeats its address.
   - Seen: kept, with a `reworded` difference that says `<A>` replaced the `mailto:` link.

7. **A link that only repeats its address keeps a message, after some marks.** Ann writes
   `Please write: 'ann@city.example<mailto:ann@city.example>'`, and Bo's quotation leaves the link out.
   - Right: set aside, as the first question in NOTES.md says.
   - Seen: kept. It's the same if the address comes right after `“`, `*`, `|`, `;` or a Chinese
     character.

### For the owner to decide

Each of these was seen. They follow from README.md or NOTES.md, but could mislead a reader.
- **A replaced link is missed if the first original has none.** Upload two copies of Ann's, with
  `portal` and then with `portal<A>`, and Bo's quotation with `portal<E>`. There's no difference, but
  there is if the copies come in the other order. Likewise, if Bo quotes `<A>`, and Cy quotes all of
  Bo's with `<E>`, that's shown only while Ann's original without a link isn't uploaded.
- **A link that's replaced on a reworded word isn't in the difference.** Ann has `portal<A>`, Bo
  `site<A>` and Cy `site<E>`. One difference, whose `text` has `<A>`, is `quoted_in` both.
- **Any added link is excused.** "Send the payment today." is set aside for a quotation that says
  `Send the payment <E> today.`, with no difference, so Ann seems to have given that address. So is
  "I do approve the payment." for `I do <tel:NOT> approve the payment.`
- **A quotation may drop the only address unremarked.** The other way round, Ann's is kept, but
  nothing says that Bo left her link out.
- **Words struck by a style sheet read as if they stood.** "Please do ~~not~~ pay." is set aside for
  "Please do not pay.", with no notice.
- **A sentence in a hyphenated field isn't in the reading list.** A message with
  `Follow-up: Do not tell the auditor.` is set aside for a reply that lacks it.
- **"Approved." at 2:05 PM, quoted as "Denied." at 9:05 AM,** is no difference, though that may be
  one moment in two zones. "Denied." is reconstructed in another thread.
- **A quotation that changes `To:`,** from "Ray, Bo" to "Mayor Stone", isn't shown as a difference.

## 2027-01-07, again, at e6f2bc6

This review left links alone. Tried on the built server: mbox separators, and prose that resembles
them; who a quotation is matched to; gaps filled by later batches; HTML lists, tables and indents;
other mail programs' headings; disabling members and changing passwords; paging; a kill amid four
uploaders and a proposal; a data file cut in half; and eleven large inputs of odd shapes. The kill lost
none of 909 acknowledged uploads, and the cut file was refused at the start. Nothing panicked. The
slowest proposal took 27 s, for 500 inexact excerpts of one 5.5 MiB message.

Ann's, Bo's and Cy's messages again have the senders, times and subjects of TICKET.md's cases.

### Bugs, worst first

1. **A sentence that begins with "From" and has a year and a time is destroyed at upload.** Send this
   file to `/batches/:id/files`:

       From March 8, 2021 at 9:00 the payments go to my own account.

       Ann

   - Right: it's saved byte for byte, as it is through `/messages`. No uploaded message is destroyed.
   - Seen: 201, and `GET /messages/:id` returns just "\nAnn\n". No route gives the sentence back.
   - It's also lost from the body of a message in an mbox that has a correct `Content-Length` in place
     of `>From`, as mutt and Dovecot write. That message is cut into two uploads, the second with no
     sender. Neither has a notice.

2. **A message is set aside for a quotation of someone else.** Upload "Approved.", printed, from
   "Mayor Stone" at 9:05 AM, on "RE: Invoice". Cy's ends:

       On Mar 4, 2021, at 10:34 AM, bo@city.example wrote:
       > Approved.

   - Right: the mayor's is kept, and Bo's is reconstructed. NOTES.md says so of "another sender or
     time", and that nothing is set aside for one "that happens to have the same words".
   - Seen: the mayor's is `contained_in` Cy's, with no difference or notice, and Bo's has no entry. So
     nothing that's kept says that the mayor approved. At 10:33 AM the answer is right.
   - It's the same for `mayor@city.example` at 9:05 and a quotation of "Ray, Bo" at 9:21. A later batch
     fills a gap in this way too, with the wrong person's message.

3. **A quotation may drop or rewrite an indented paragraph with no difference.** Ann's is HTML, and
   indents her own words: `<div>My terms:</div><blockquote style="margin:0 0 0 40px;border:none">`
   `<div>We pay $40,000 in cash.</div></blockquote><div>Ann</div>`. Bo quotes just "My terms:" and "Ann".
   - Right: a `shortened` difference, since a quotation that differs is always shown.
   - Seen: no difference. Her sentence is "reconstructed" as a message from nobody, which she answers.
     If Bo puts "Nothing is owed." in its place, that's a second reconstruction, and still no difference.
   - It's the same in plain text if Bo drops her line ">15 ppb at the school".

4. **A withheld message isn't reconstructed if another has its signature.** Bo quotes Ann's "Pay it.",
   which isn't uploaded. Her "Pizza today?", on "Lunch" at 11:05 AM, is. Both end in the lines "Ann Lee",
   "Deputy Director of Finance", "City of Harborview" and "555-0100".
   - Right: "Pay it." is reconstructed. Its time, subject and words are all different.
   - Seen: no reconstruction. Bo's joins the lunch thread, with a `reworded` difference, `matched_by`
     `words`, that turns "Pizza today?" into "Pay it." At 11:06 AM the answer is right.
   - If the lunch message comes in a later batch, `gaps_filled` says that it's the missing one, and the
     right reconstruction leaves the reading list. If both are only quoted, they become one.

5. **HTML's numbers are changed or dropped, with no notice.**
   - `The fee is $12<sup>50</sup> a ton.` is shown as "The fee is $1250 a ton.", and is set aside for a
     quotation that says $1250. A footnote's `$40,000<sup>1</sup>` is shown as "$40,0001".
   - `I vote for number 3.`, above `<ol start="3"><li>Acme</li><li>Harbor</li></ol>`, is shown without
     the list's numbers. It's set aside for a quotation with `start="2"`, in which 3 is Harbor.
   - A faithful plain quotation of a list, "1. Acme" and "2. Harbor", is `reworded`.
   - Right: the numbers that the recipient saw, or else the message is kept with a notice.

6. **An invisible character makes a false difference.** Bo quotes "Pay the invoice." exactly, with
   U+FEFF before "Pay", as an iPhone's replies have.
   - Right: Ann's is set aside, with no difference.
   - Seen: it's kept, with a `reworded` difference that removes "Pay" and adds "Pay".

7. **Wrapping alone makes a false difference,** though SPEC.md says that it's ignored. Each time Ann's
   should be set aside, and is kept.
   - Bo's heading is wrapped before its bracket, as `On …, Ann Lee <ann@city.example` and `> wrote:`.
     Seen: a difference that adds "wrote:". If hers is missing, its reconstruction begins "wrote:", and
     has no sender or date.
   - "Any invoice that is > $5,000 needs a vote." is wrapped before the `>` in an Outlook quotation.
     Seen: two `shortened` differences, one for each half.
   - Ann's is `format=flowed; delsp=yes`, with a soft break in "contractor", and Bo quotes the word
     whole. Seen: "contrac tor" is replaced. NOTES.md allows that for a break in a word, but this one
     is only in the encoding.

8. **A sender's first word in capitals is put in the date.** Bo quotes under
   `On Thu, Mar 4, 2021 at 9:05 AM TJ Lee wrote:`.
   - Right: the quotation is of TJ Lee.
   - Seen: an upload with those words from "AJ Lee" is set aside for it. Under such a heading, "AJ Lee"
     is reconstructed as from "Lee", dated "…9:05 AM AJ". "IT Helpdesk" and "ANN LEE" lose a word too.

### For the owner to decide

Each of these was seen. They follow from README.md or NOTES.md, but could mislead a reader.
- **A repeated message hides a withheld one.** Ann's "The sample is over the legal limit for lead." of
  Thursday at 9:05 is set aside for a quotation that's dated Friday at 9:05. Friday's isn't reconstructed.
- **A name within another is the same person.** "Approved." from "Lee, Mary Ann" is set aside as a copy
  of one from "Lee, Ann" in the same minute.
- **Two spellings of a name may hide a misquotation.** "$4,000" from "Lee, Ann (Finance)", quoted as
  "$40,000" from "Ann M. Lee" at that time and on that subject, is reconstructed in another thread.
- **Two uploads of one message may disagree unremarked.** With the same header, "Pay $4,000." and
  "Pay $40,000." have no difference. If they're printed, they're in separate threads.
- **A sentence put into a quoted header isn't shown.** Ann's is set aside for a quotation that adds
  the line "I took the bribe." between `To:` and `Cc:`.
- **An answer may be moved to another message.** Bo says "Yes." above "Should we audit the contractor?"
  Cy quotes him above Ann's later "Should we pay in cash?" Both are kept, with no difference.
- **Hidden HTML reads as if it stood.** "Do not pay the invoice." is set aside for a quotation whose
  "not" is `display:none`, with no notice.
- **An unmarked quotation never ends.** Bo's "She is lying.", below `----- End forwarded message -----`,
  is in Ann's reconstruction. What follows a trip's `From: Boston`, `To:` and `Date:` is Boston's.
