# Notes

## Rules that must always hold
1. No charge is approved that would take its cycle past what I permitted for that cycle, however late it comes. That counts attempts whose results aren't known yet, and whatever was taken unlawfully during the cycle.
2. A higher limit applies only after I confirm it, even if it's one that I had before.
3. Once I revoke, no charge is approved, even if its notice was already sent.
4. I'm not charged without notice in good time, during a pause, or for a large amount that I haven't confirmed. My pause lasts until its own end, or until I resume at a later time.
5. No charge is approved for a bill while another attempt on that bill has succeeded or has no result, however its notice was corrected.
6. A failed charge isn't retried sooner, more often or later than the company's rules allow. With `retry_window`, that holds for each bill, however it's corrected.
7. With `retry_window`, after a final decline on my current account, nothing is approved until I give new details. An update with a repeated id clears nothing.
8. The retry time that a merchant is given is lawful, and no earlier time is.
9. A mandate that has missed an event approves nothing until its history is replayed.
10. Withdrawing an amendment never changes how an earlier attempt was judged.
11. Sending the same withdrawal or confirmation twice does no more than sending it once.

## Other rules

### Time and input
- A cycle that's due to start on a day that the month lacks starts on its last day. Cycle 0 is all the time before the mandate starts.
- A day in a length of time is 24 hours, whatever the clocks do.
- A charge that's dated before the history's last event is an error, and not a refusal.
- An unknown or repeated field in either file is an error.
- Amendments, notices, attempts and account updates each have their own ids, and a withdrawn notice or amendment keeps its id.
- A mandate that has missed an event judges later attempts by the events that it has, so only the replayed mandate's verdicts are to be trusted.

### The permission
- An amendment changes only the limit. It replaces any raise that's still waiting, and confirming the replaced one does nothing.
- A new limit applies to the current cycle too. If that cycle has already collected more, it gets nothing further, and no refund is worked out.
- Version 1 is always dated from the mandate's start, so a version that took effect before then has an earlier date.
- The wait to go back on a cut replaces any raise that's waiting, and a later amendment replaces it in turn. The cut still counts as withdrawn, so withdrawing it again neither drops that wait nor starts it again.
- Withdrawing an amendment that left the limit as it was makes a version at once, even if it was confirmed.
- Confirming a raise doesn't confirm a large charge, nor the other way around. `confirm_above` applies to each charge, and not to the cycle's total.
- A pause that ends no later than it starts is an error. Pauses don't move cycles or cancel notices.

### Notices and attempts
- A charge that names no notice takes the unused notice of its cycle that has the fewest faults, then the nearest amount, then the earliest due time, then the first id. An attempt that broke the rules uses up that notice too. If there's none, it holds no bill.
- If a charge names a withdrawn or replaced notice, its only reason about notices is `no_notice`. Otherwise, if the notice is used, it's `notice_used`. Otherwise the usual ones apply, with `notice_not_due` before the notice's cycle and `notice_lapsed` after it. A notice that no longer lapses gets `retry_window_closed` instead, once the window ends.
- An attempt that broke the rules is counted like any other, since the money may have moved. It holds the bill of the notice that it names, in whichever cycle that's due, and even if it's withdrawn or replaced. So unlawful attempts may share a bill, which stays used until all of them have failed.
- A repeated result or confirmation changes nothing. A result can't be reversed, so refunds and chargebacks aren't modeled, and two different decline codes for one attempt are an error.
- A wait runs from its `failed` event, and not from the attempt. If two waits overlap, both have to end.

### Without `retry_window`
- A January bill that's retried in February needs a February notice and uses February's limit. Its failures stay in January, even if it was corrected into February.
- A cycle's bills share its retries, so a new notice can't reset them. If two bills fail together and the rules allow one retry, neither gets it.

### With `retry_window`
- An attempt belongs to its notice's cycle even if that notice is withdrawn. A failed bill that's corrected into February uses February's limit.
- What was taken unlawfully during a cycle also leaves less room for that cycle's own late retries. It's never a reason to reject a history, even if it adds up to more than 64 bits.
- A change of limit at the very instant that a cycle ends comes after that cycle. Cycle 0's last limit is the signed one, unless it was amended before the start.
- An unlawful attempt's failure starts the window, and its final decline stops every bill, as a lawful one's does. `account_updated` reopens no window.
