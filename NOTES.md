# Notes

## Open questions about the spec
- **Which cycle does a late retry belong to?** We count every attempt in the cycle in which it's made. So a January bill that's retried in February needs a February notice and uses February's limit. Carrying it back would let two cycles' limits be taken within one cycle.
- **What if the history shows an attempt that broke the rules?** The money may have moved, so we count it like any other, and report what it broke. The limit is a promise about what we approve.
- **What if the limit is lowered below what the cycle has already collected?** The lower limit applies at once, and the cycle gets nothing more. No refund is worked out.

## Rules that must always hold
1. I'm never charged more in a cycle than I permitted, counting attempts whose results aren't known yet.
2. A higher limit applies only after I confirm it.
3. Once I revoke, no charge is approved, even if its notice was already sent.
4. I'm not charged without notice in good time, during a pause, or for a large amount that I haven't confirmed.
5. I'm not charged twice on one notice.
6. A failed charge isn't retried sooner or more often than the company's rules allow.
7. The retry time that a merchant is given is lawful, and no earlier time is.
