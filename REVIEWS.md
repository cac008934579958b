# Reviews

## 2027-01-09, at d6f5496

**No bug found.**

### What was tried
- Both commands were compared with a new model, written outside the project, on 20,000 shuffled histories with every kind of event, many ties, and both kinds of retry rules.
- Each midnight from 2020 to 2041 was compared with Python's, in 598 time zones. The only differences, here and with the model, were in Cuba, Morocco, Western Sahara and parts of Canada, from late 2026 on. That fits the program's newer zone data (2026f, against 2025b), though there was no copy of that release to check.
- Odd input: times, lengths of time, amounts up to 64 bits, the years 0 and 9999, unknown and repeated fields, unusual ids, and files that were cut short, doubled, swapped or linked. Also a full disk.
- Size: a million events took 3 seconds, and 30,000 unnamed bills in one cycle took 22.
- The library, from a copy: README.md's example, a repeated `authorize`, a late revocation, and 200,000 rounds of notice, amendment, withdrawal and charge.

### For the owner to decide
README.md or NOTES.md names each of these, so none is counted as a bug, but each could hurt a customer. The worst come first. Each was run on a monthly mandate from January 1, 2027, with a limit of 3000, under examples/rules.json unless it says otherwise.

1. **A stale confirmation can raise the limit.** Cut the limit to 1000, confirm that cut, and withdraw it. A charge of 3000 is `over_limit`. Deliver the same confirmation again, dated after the withdrawal, and the charge is approved, though the customer only agreed to the cut. Should going back need a confirmation with its own id?
2. **A bill can be paid twice if nothing links its notices and attempts.** An attempt that names no notice takes February's bill on January 31. It's flagged, but the bill is approved again on February 1. Likewise a paid notice for 1000 that's withdrawn and sent again without `replaces` is approved again. Should naming a notice always be required?
3. **Without `retry_window`, a new cycle forgets a failure, even one reported in that cycle.** An attempt of January 31 comes back `account_closed` on February 1, and February's charge is approved an hour later. After an ordinary failure, the same bill corrected into February is approved at the instant of the failure, in spite of the 2-day wait. With `retry_window`, both are refused. Should they be without it too?
4. **With `retry_window`, a fresh notice gets around the retry rules.** Under examples/window_rules.json, a bill fails on January 6. The same amount is approved at that instant under a second notice that was sent without `replaces`.
5. **A short pause ends an open one.** The customer pauses on January 2 with no end. A second pause on the 3rd runs until the 4th. A charge on the 5th is approved, with no `resume`. Should the longer pause win?
6. **With `retry_window`, two cycles' limits can be taken on one day.** January's late retry of 3000 is approved on February 2, at the same instant as February's own attempt of 3000.
7. **Two charges can avoid `confirm_above`.** With a limit of 20000 and a threshold of 10000, two unconfirmed notices of 10000 are both collected at the same instant.
8. **A returned payment makes the whole history unreadable.** After `succeeded` and then `failed` for one attempt, `decide` exits with 2 until the history is edited. So it does if a failure is repeated with a code that it lacked at first. Nothing is wrongly approved, but a bank may send either.
