# Reviews

## 2027-01-07, at df05aee

Tried on the built server: the ticket's eight cases; links with passages, headings, copies, inline
answers, HTML and attached messages; 120,000 random messages of brackets, links and odd spaces;
400,000 links in one message; an mbox doubled and cut short; a stranger, another reporter, a repeated
write, six acceptances at once, and a kill and restart. Nothing panicked, and no upload was lost. A
full list with a link in every 9 bytes was accepted, though it took 57 s and the server reached 4.7 GB.

Below, Ann's, Bo's and Cy's messages have the headers of TICKET.md's cases. `<A>` stands for
`<https://pay.city.example/17>`, and `<E>` for `<https://evil.example/17>`.

### Bugs, worst first

1. **A short inline answer is credited to the person who's quoted.** Upload just Bo's, ending:

       On Mar 4, 2021, at 9:05 AM, Ann Lee wrote:
       > 1. Approve the payment of $40,000 to the harbor contractor today
       No, never.
       > 2. Pay the invoice
       Done.

   - Right: "No, never." has no `>` mark, so it's Bo's, and isn't in Ann's reconstruction.
   - Seen: her reconstruction says "…contractor today\nNo, never.\n2. Pay the invoice". If hers is
     uploaded too, it's kept, with a false `reworded` difference that adds "No, never."
   - It's the same under a long question that ends in `?"`. An added link brings it on too:
     `> 1. Send it to ann.lee@city.example` is read rightly, but not with
     `<mailto:ann.lee@city.example>` after it, which the ticket says makes no difference.

2. **A link that's replaced in a declared passage may not be shown.** README.md says that it's a
   passage change whose `text` ends in the new link, and rule 2 that it's always shown.
   - Declare "Pay all city invoices only at our portal". Ann's body is "Please pay by Friday.", and
     then the passage with `<A>` at its end. Bo quotes it with `<E>` instead, wrapped onto the next
     line. Seen: both are kept, with no difference and no passage change. It's the same if only Ann's
     link is wrapped. With neither wrapped, it's shown.
   - Declare "Pay all city invoices only at our portal and nowhere else." Ann's isn't uploaded. Bo
     quotes it with `portal<A>`, and Cy with `portal<E>`. Seen: the reconstruction has one passage
     change, `quoted_in` both, with neither link. With nothing declared, it has a difference.

3. **Two links that trade places aren't shown, and the original is set aside.** Ann writes
   `Vote here: Approve<https://v.example/yes>/Reject<https://v.example/no> by Friday.`, and Bo quotes
   it with the two links swapped.
   - Right: a `reworded` difference, and both kept, since each link is "put in place of another".
   - Seen: Ann's is set aside with no difference, so the reading list has only the wrong version. It's
     the same for two links on lines of their own, below "Accounts for the deposit and the refund:".

4. **Outlook's mail in both plain and HTML isn't thinned if a link's label has a dot.** Ann's is
   `multipart/alternative`, with `See www.city.example<http://www.city.example> today.` and
   `See <a href="http://www.city.example">www.city.example</a> today.` Bo quotes the plain one exactly.
   - Right: Ann's is set aside. The versions agree, and NOTES.md lets the plain one have links.
   - Seen: it's kept, with "The upload may say more than is shown here." So a web address in a
     signature would keep all of its writer's mail. It's the same for
     `budget.xlsx<https://c.example/s>`. With a space before the link, it's set aside.

5. **A `mailto:` link in HTML makes a false difference.** Ann's is HTML:
   `Please ask <a href="mailto:cy@city.example">Cy</a> for the survey.` Bo quotes it as Outlook does,
   with `Cy<mailto:cy@city.example>`.
   - Right: set aside, with no difference, since it has the same words and the same link.
   - Seen: kept, with a `shortened` difference that removes `<cy@city.example>`.
   - If Ann's is plain with no link, and Bo's HTML adds that one, it's `reworded`, though the ticket
     excuses an added link. An `http://` link there is excused.

6. **Wrapping a passage's last link makes a false difference.** Declare the first passage of bug 2.
   Ann's ends in `ann@city.example<mailto:ann@city.example>`, a blank line, and the passage with `<A>`
   at its end. Bo leaves out the first link, and wraps `<A>` onto the next line.
   - Right: set aside, with no difference. A line break before a link goes with it, and the other
     link only repeats its address.
   - Seen: kept, with a `reworded` difference that says `<A>` replaced the `mailto:` link.

7. **A link that only repeats its address keeps a message, after some marks.** Ann writes
   `Please write: 'ann@city.example<mailto:ann@city.example>'`, and Bo's quotation leaves the link out.
   - Right: set aside, as the first question in NOTES.md says.
   - Seen: kept. It's the same if the address comes right after `“`, `*`, `|`, `;` or a Chinese
     character.

### For the owner to decide

Each of these was seen. They follow from README.md or NOTES.md, but could mislead a reader.
- **A replaced link is missed if the first original has none.** Upload two copies of Ann's, with
  `portal` and then with `portal<A>`, and Bo's quotation with `portal<E>`. There's no difference, but
  there is if the copies come in the other order. Likewise, if Bo quotes `<A>`, and Cy quotes all of
  Bo's with `<E>`, that's shown only while Ann's original without a link isn't uploaded.
- **A link that's replaced on a reworded word isn't in the difference.** Ann has `portal<A>`, Bo
  `site<A>` and Cy `site<E>`. One difference, whose `text` has `<A>`, is `quoted_in` both.
- **Any added link is excused.** "Send the payment today." is set aside for a quotation that says
  `Send the payment <E> today.`, with no difference, so Ann seems to have given that address. So is
  "I do approve the payment." for `I do <tel:NOT> approve the payment.`
- **A quotation may drop the only address unremarked.** The other way round, Ann's is kept, but
  nothing says that Bo left her link out.
- **Words struck by a style sheet read as if they stood.** "Please do ~~not~~ pay." is set aside for
  "Please do not pay.", with no notice.
- **A sentence in a hyphenated field isn't in the reading list.** A message with
  `Follow-up: Do not tell the auditor.` is set aside for a reply that lacks it.
- **"Approved." at 2:05 PM, quoted as "Denied." at 9:05 AM,** is no difference, though that may be
  one moment in two zones. "Denied." is reconstructed in another thread.
- **A quotation that changes `To:`,** from "Ray, Bo" to "Mayor Stone", isn't shown as a difference.
