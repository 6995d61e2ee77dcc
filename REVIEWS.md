# Reviews

## 2027-01-07, after switches were added
One small bug was found. Nothing that was tried lost accepted data without warning, except as in 5 below, or panicked, or left the money not adding up.

### What was tried
All of it was on the built program, in a terminal of 80 by 24.
- Switches: Enter repeated, after a search, on the next day, with the dialog open over midnight, with a slow clock and a fast one, and with a write that fails part way.
- Trailers, stored weights and their corrections, prices and bays that change, 25 materials, odd amounts, and numbers and names in other scripts.
- The journal cut short, removed or replaced while in use. Links, a second desk, a pipe, and mistakes in site.json.
- About 29,000 random bursts of keys and clicks, with kills and changes of day, which made 1,100 tickets, 218 of them switches. Each total, each day's cash, card and charges to accounts, and each day's total tonnage agreed with a separate calculation from the journal.
- Two years of 300 tickets a day. It started in under a second, and no step took over 0.2 s.

### Bugs
**1. Mending a price moves an earlier day's load to a bay where it wasn't tipped.**
- Input: with the sample site, T1 tips timber from 10,000 kg to 9,000, and closes. That day's tonnage has 1.000 t in Bay 2. The next day, timber moves to "Bay 5" in site.json, its price is put right to 90.00, and the desk is started again. Mend the ticket's price as NOTES.md says: `2`, Left, `c`, `m`, `t`, Enter, a reason and Enter. Then press `3`.
- Right answer: $5.00 is refunded, and the first day still has 1.000 t in Bay 2. Rule 5 counts each load in its bay. NOTES.md gives a material that's chosen again today's prices, and says nothing of today's bay.
- What it did: the refund is right, but the first day now has 0.000 t in Bay 2, and 1.000 t in Bay 5, which wasn't in use then. The correction's dialog shows only the money.

### For the owner to decide
Each of these was seen. All but 2 and 8 are gaps that README.md or NOTES.md names.
1. **A ticket that's found the next day to have been paid by card can't be put right.** `s` refuses it, which is the open question in NOTES.md. `c` says to refund $185.00 in cash and collect it by card, leaves the first day's takings wrong, and moves the money on the second, so neither day agrees with the till.
2. **A vehicle number that's typed without `v` can switch a ticket.** Close a cash ticket, and on screen 1 type `AB12 STU` and Enter. The `2` goes to screen 2, the `S` asks, and the Enter voids the newest ticket and reissues it by card. Each key did what was asked of it, and the result is shown and can be switched back, but rule 8 is there to stop such slips. Likewise `AB14 UXY` marks the selected stored weight as doubtful, with no question.
3. **A slow clock lets a switch change an earlier day's takings,** against rule 13. Close a cash ticket on the 7th and another on the 8th, set the clock back to the 7th, and close a third. `s` now takes the first with no warning, and the 7th's printed takings no longer hold.
4. **Setting the clock back can revive an expired weight,** against rule 2. The desk refused it as expired on the 8th, but saved nothing that day. With the clock at the 7th, it closed the ticket.
5. **An old journal can lose a payment with no warning,** if the receipt's file is gone too, as when a whole folder is restored or printed files are cleared away. ACME went from owing $85.00 to $185.00, and the desk started as usual. Tickets are checked in the same way.
6. **A wrong stored weight stays on the tickets that it closed.** T1 is stored at 8,000 kg by a slip for 9,000, and its next visit closes on that for $740.00. Correcting the first ticket makes the weight doubtful, but nothing points to the second, which is $185.00 too much.
7. **A material's first line decides its price and bay.** Timber that's tipped after it has moved to Bay 5 counts in Bay 2, if the same open ticket had timber before. Choosing it again on the last line, which is where a correction starts, leaves the price as it was.
8. **Delete pressed twice removes two readings.** On the first of three lines, it removes that one and then the last, and the notice gives only the second. General waste, concrete and timber became 3,000 kg of concrete.
9. **A trailer can be charged for with no question.** A truck with no stored weight lost 11,000 kg as general waste, which is under `usual_max_kg`. And a correction that left a truck 1,000 kg lighter than its stored weight asked to collect $185.00 more, with no warning.
10. **Money that's taken under a fast clock stays on that clock's day,** so both days' takings disagree with the till.
11. **A reprint has today's currency sign, and overwrites the original's file.** $185.00 became €185.00.
