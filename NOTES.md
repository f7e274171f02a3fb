# Notes

## Open questions about the spec
- **Should an address that's found in the text be removed?** The spec says to search, to preserve the evidence and to list what needs review. So it's listed and left in place, and the exit code is 1.
- **Which fields are approved?** The spec names none. Only those that hold the message together are, along with Subject. A valid message needs From and Date, so From is a fixed placeholder and Date is cut to its day. Senders get no pseudonyms, which would show that the source also wrote one of the forwarded messages.
- **Are headers that were pasted into the text headers?** They're taken as text, as in an inline forward. They stay, and their lines are listed.
- **How deep may parts nest?** The spec gives no limit, but a hostile message could exhaust the stack. A part more than 100 levels down is withheld and listed.

## Rules that must always hold
1. No unapproved header survives, however deep it was.
2. None of the original boundaries is used again.
3. An attachment that's kept decodes to exactly the bytes that it had.
4. A part that can't be parsed is withheld and listed. None of it gets through.
5. A name or an ID gets the same replacement everywhere, and two different IDs never share one.
6. If a removed address is still in the text, the review list tells me where.
7. I never get a message without its review list, and none of my files is overwritten.
