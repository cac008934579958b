# Reviews

Gaps 1, 5, 9, 11 and 15 below have since been closed. The others stand.

## 2027-01-09, at d6f5496

**No bug found.**

### What was tried
- Both commands were compared with a new model, written outside the project, on 20,000 shuffled histories with every kind of event, many ties, and both kinds of retry rules.
- Each midnight from 2020 to 2041 was compared with Python's, in 598 time zones. The only differences, here and with the model, were in Cuba, Morocco, Western Sahara and parts of Canada, from late 2026 on. That fits the program's newer zone data (2026f, against 2025b), though there was no copy of that release to check.
- Odd input: times, lengths of time, amounts up to 64 bits, the years 0 and 9999, unknown and repeated fields, unusual ids, and files that were cut short, doubled, swapped or linked. Also a full disk.
- Size: a million events took 3 seconds, and 30,000 unnamed bills in one cycle took 22.
- The library, from a copy: README.md's example, a repeated `authorize`, a late revocation, and 200,000 rounds of notice, amendment, withdrawal and charge.

### For the owner to decide
README.md or NOTES.md names each of these, so none is counted as a bug, but each could hurt a customer. The worst come first. Each was run on a monthly mandate from January 1, 2027, with a limit of 3000, under examples/rules.json unless it says otherwise.

1. **A stale confirmation can raise the limit.** Cut the limit to 1000, confirm that cut, and withdraw it. A charge of 3000 is `over_limit`. Deliver the same confirmation again, dated after the withdrawal, and the charge is approved, though the customer only agreed to the cut. Should going back need a confirmation with its own id?
2. **A bill can be paid twice if nothing links its notices and attempts.** An attempt that names no notice takes February's bill on January 31. It's flagged, but the bill is approved again on February 1. Likewise a paid notice for 1000 that's withdrawn and sent again without `replaces` is approved again. Should naming a notice always be required?
3. **Without `retry_window`, a new cycle forgets a failure, even one reported in that cycle.** An attempt of January 31 comes back `account_closed` on February 1, and February's charge is approved an hour later. After an ordinary failure, the same bill corrected into February is approved at the instant of the failure, in spite of the 2-day wait. With `retry_window`, both are refused. Should they be without it too?
4. **With `retry_window`, a fresh notice gets around the retry rules.** Under examples/window_rules.json, a bill fails on January 6. The same amount is approved at that instant under a second notice that was sent without `replaces`.
5. **A short pause ends an open one.** The customer pauses on January 2 with no end. A second pause on the 3rd runs until the 4th. A charge on the 5th is approved, with no `resume`. Should the longer pause win?
6. **With `retry_window`, two cycles' limits can be taken on one day.** January's late retry of 3000 is approved on February 2, at the same instant as February's own attempt of 3000.
7. **Two charges can avoid `confirm_above`.** With a limit of 20000 and a threshold of 10000, two unconfirmed notices of 10000 are both collected at the same instant.
8. **A returned payment makes the whole history unreadable.** After `succeeded` and then `failed` for one attempt, `decide` exits with 2 until the history is edited. So it does if a failure is repeated with a code that it lacked at first. Nothing is wrongly approved, but a bank may send either.

## 2027-01-09, second review, at d5c1f3e

**No bug found.**

### What was tried
The command was the one that README.md's `stet release` builds.

- The cycles' dates, which aren't proved, were compared with Python's on 3,000 schedules from 1896 to past the year 9000, with month ends and leap days. So was each midnight from 1985 to 2019 in 12 zones, including those that skipped a day or turned their clocks back over midnight. Nothing differed.
- 30,000 copies of the example mandates were damaged at random. None crashed it. The 1,085 that it accepted were valid JSON, and it reported the attempts that Python read from them.
- Input that looks nearly right: `1M` and `P1M` as lengths of time, `30.00` as an amount, `until` on a revocation, a history inside an event, nulls, periods of up to 64 bits, and a report piped back in. Also a pipe that stalls for 70 seconds, a closed output, and retry times with microseconds.
- Size, with a million events each: one busy cycle, one bill and one chain of corrections under `retry_window`, and notices for a million cycles ahead. None took over 8 seconds. Without `retry_window`, 30,000 unnamed bills that failed and were retried in one cycle took 96, which is about what README.md says.
- Changing the rules under an existing history, reversing a history, and recovering from `needs_replay` in the library.

### For the owner to decide
These are in addition to the eight above. Each follows from README.md or NOTES.md, so none is counted as a bug. The worst come first. Each was run on a monthly mandate from January 1, 2027, with a limit of 3000. "With `retry_window`" means examples/window_rules.json, and the rest used examples/rules.json.

9. **With `retry_window`, an unlawful attempt can leave the month's limit untouched.** On February 4 the merchant takes 3000 under a notice that was due in January, in March, or even before the mandate started. It's flagged and succeeds, and February's own 3000 is approved the next day. Without `retry_window`, that's `over_limit`. Unlike 6, no bill had failed. Should a flagged attempt also count in the cycle in which it's made?
10. **The library's caller has to save each authorized attempt, and README.md says so only of the command.** It says that `authorize` adds the charge to "the history", but a mandate's `history` exists only in proofs, and code can't read it. Authorize January's 3000, have a late event rejected, and `replay` the original entries plus that event: the same bill is approved again. Two copies of one mandate also each approve it. Should the library hand back its entries, or README.md warn of this?
11. **A pause can be lost among events that are close together.** A `resume` at `09:00:00.000000100` and a `pause` at `09:00:00.000000900` count as a tie, so if the pause is listed first, a later charge is approved. So it is if they share a second and the file lists the newest first. Should a pause win a tie?
12. **A wrong guess can charge a small bill twice, and block a large one.** With 2500 due on January 5 and 500 due on the 10th, an attempt of 500 on the 6th names no notice, and is given the large one. The 2500 is then `notice_used`, and the 500 is approved again on the 10th. Unlike the early attempt in 2, this one isn't flagged.
13. **With `retry_window`, a slow result brings an old bill back.** An attempt of January 5 is reported failed on December 1. Its retry is approved on December 3, on January's notice, even with a `notice_valid_for` of 14 days. Should there be a last date for a retry, counted from the attempt?
14. **New rules rejudge the whole past.** Two bills of 1000, `a` and `b`, are due on January 5, with notices sent on the 2nd and the 1st. An unnamed attempt on the 5th pays `a`. Lengthen `notice_period` to 4 days, and it's taken to have paid `b`, so `a` is approved again. And adding `retry_window` makes any history with an unnamed attempt bad input, including examples/gym.json. Should rules have a date from which they apply?
15. **With `retry_window`, a copy of `account_updated` clears a newer decline.** The customer gives new details on January 3, and an attempt on them comes back `account_closed` on the 6th. The update is delivered again, dated the 7th, and a retry is approved on the 8th. Should the event have an id?
16. **A raise for next month can be spent this month.** January's 3000 is paid, and the customer confirms a limit of 4500 on the 21st. Another 1500 is approved on the 23rd, under a new notice. Should an amendment be able to name the date from which it applies?
