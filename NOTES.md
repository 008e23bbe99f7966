# Notes

## Open questions about the spec
- **Who may see what?** One server is one newsroom. Nobody joins by themselves, and every member may
  read every batch, accepted or not.
- **What is "all its text"?** We take it to be the body, the subject and the attachments. Sender,
  recipients and date needn't appear in the kept message, so a thread still lists them for each
  message that's set aside.
- **Does a shortened quotation "differ in wording"?** We say yes, since leaving out a "not" changes
  the meaning. It's shown, marked as an excerpt.

## Rules that must always hold
1. A message is set aside only if all its text appears in one that's kept.
2. A quotation that differs from its original in wording is always shown.
3. A reconstructed message is always labeled as one.
4. No uploaded message is ever changed or destroyed.
5. The reading list changes only when an editor accepts a batch, and then just as the proposal that
   the editor named said it would.
6. Nobody outside the newsroom reads or adds anything.
