# Notes

## Open questions about the spec
None.

## Rules that must always hold
1. I'm never charged more in a cycle than I permitted, counting attempts whose results aren't known yet.
2. A higher limit applies only after I confirm it, even if it's one that I had before.
3. Once I revoke, no charge is approved, even if its notice was already sent.
4. I'm not charged without notice in good time, during a pause, or for a large amount that I haven't confirmed. My pause lasts until its own end, or until I resume at a later time.
5. No charge is approved for a bill while another attempt on that bill has succeeded or has no result, however its notice was corrected.
6. A failed charge isn't retried sooner or more often than the company's rules allow.
7. The retry time that a merchant is given is lawful, and no earlier time is.
8. A mandate that has missed an event approves nothing until its history is replayed.
9. Withdrawing an amendment never changes how an earlier attempt was judged.
10. Sending the same withdrawal or confirmation twice does no more than sending it once.

With `retry_window`, a charge's cycle in rule 1 is the one in which its notice is due, and these hold too:

11. No retry of my bill is approved sooner, more often or later than the rules allow, however it's corrected.
12. However late a retry comes, it's never approved if it would take its own cycle past what I permitted for that cycle, counting unknown results.
13. After a final decline on my current account, nothing is approved until I give new details. An update with a repeated id clears nothing.
14. No charge is approved that would take a cycle past my limit, counting what was taken unlawfully during it.

## Other rules
- Cycles start at midnight in the mandate's time zone. One that's due to start on a day that the month lacks starts on its last day. Cycle 0 is all the time before the mandate starts.
- A day in a length of time is 24 hours, whatever the clocks do.
- Events are replayed by time, and those with the same time in the order given. Times are read to the microsecond, and any further digits are dropped.
- A charge can't be dated before the history's last event. That's an error, and not a refusal.
- A mandate that has missed an event still records later ones. It judges an attempt among them by the events that it has, so only the replayed mandate's verdicts are to be trusted.
- Amendments, notices, attempts and account updates each have their own ids, and a withdrawn notice or amendment keeps its id. A repeated id is an error, except on an update, and so is naming one that no earlier event has. A repeated result or confirmation changes nothing.
- An amendment changes only the limit. It replaces any raise that's still waiting, and confirming the replaced one does nothing. A confirmed raise applies to the current cycle too. Version 1 is always dated from the mandate's start, so a version that took effect before then has an earlier date.
- Withdrawing a cut that the customer hasn't confirmed replaces any raise that's waiting, at once. A later amendment replaces the wait to go back, as it would any raise, and the cut still counts as withdrawn. So withdrawing it again neither drops that wait nor starts it again.
- Withdrawing an amendment that left the limit as it was makes a version at once, even if it was confirmed.
- Confirming a raise doesn't confirm a large charge, nor the other way around. `confirm_above` applies to each charge, and not to the cycle's total.
- A `resume` has no id, so a copy that's dated after a newer pause ends that pause.
- A pause that ends no later than it starts is an error. Pauses don't move cycles or cancel notices.
- A new notice adds a bill, unless it `replaces` another. A withdrawn notice may still be replaced. A replaced one counts as withdrawn, and an attempt that names it still holds its bill.
- A charge that names no notice takes the unused notice of its cycle that has the fewest faults, then the nearest amount, then the earliest due time, then the first id. An attempt that broke the rules uses up that notice too. If there's none, it holds no bill.
- If a charge names a withdrawn notice, its only reason about notices is `no_notice`. Otherwise, if the notice is used, it's `notice_used`. Otherwise the usual ones apply, with `notice_not_due` before the notice's cycle and `notice_lapsed` after it, unless a late retry is allowed.
- Lawful or not, an attempt holds the notice that it names, in whichever cycle that's due, and even if it's withdrawn. So unlawful attempts may share a notice, which stays used until all of them have failed.
- An attempt that broke the rules is flagged, and counted like any other, since the money may have moved. The limit is a promise about what we approve.
- A lower limit applies at once. If the cycle has already collected more, it gets nothing further, and no refund is worked out.
- Without `retry_window`, an attempt counts for the limit and for retries in the cycle in which it's made, whichever notice it names. So a January bill that's retried in February needs a February notice and uses February's limit, and a bill whose wait runs past the end of its cycle gets no retry under its notice.
- Without `retry_window`, retries and final declines go by cycle, and not by bill, so a new notice in that cycle can't reset them. If two bills fail together and the rules allow one retry, neither gets it. Each cycle starts afresh: if January's attempt comes back `account_closed`, February's charge is still approved, even if it's January's bill, corrected into February.
- With `retry_window`, an attempt or charge that names no notice is an error. As with an unknown notice, `record` then marks the mandate as having missed an event, and `authorize` leaves it usable.
- With `retry_window`, an attempt or charge belongs to the cycle in which its notice is due, even if it's unlawful or the notice is withdrawn. So a failed bill that's corrected into February uses February's limit, and keeps its failures and its window.
- With `retry_window`, what was taken unlawfully during a cycle also leaves less room for that cycle's own late retries. It's never a reason to reject a history, even if it adds up to more than 64 bits.
- With `retry_window`, a cycle that's over has the lower of its last limit and the current one. A change at the very instant that it ends comes after it. A later cut stops applying once a confirmed raise undoes it. Cycle 0's last limit is the signed one, unless it was amended before the start.
- A bill's window runs from its first `failed` event, lawful or not, and is closed from the instant that it ends. So a window of `0s` allows no retry.
- With `retry_window`, a notice that a lawful, failed attempt named never lapses, so once the window ends the reason is `retry_window_closed` and not `notice_lapsed`. Its correction lapses as usual, until a lawful attempt on that one fails.
- With `retry_window`, a final decline stops every bill, even if its attempt was unlawful. `account_updated` clears those of the attempts that come before it in the replay, whenever they're reported, and they still count as failures of their bills. It reopens no window.
- A result can't be reversed, and refunds and chargebacks aren't modeled. A history that gives one attempt two different results, or two different decline codes, is rejected.
- A wait runs from its `failed` event, and not from the attempt. If two waits overlap, both have to end.
- An unknown or repeated field in either file is an error.
- The library is modules to copy, and not a package.
- A cycle with tens of thousands of bills may be slow. README.md gives the times.
