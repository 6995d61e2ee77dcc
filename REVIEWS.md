# Reviews

## 2027-01-07, after switches were added
One small bug was found. Nothing that was tried lost accepted data without warning, except as in 5 below, or panicked, or left the money not adding up.

### What was tried
All of it was on the built program, in a terminal of 80 by 24.
- Switches: Enter repeated, after a search, on the next day, with the dialog open over midnight, with a slow clock and a fast one, and with a write that fails part way.
- Trailers, stored weights and their corrections, prices and bays that change, 25 materials, odd amounts, and numbers and names in other scripts.
- The journal cut short, removed or replaced while in use. Links, a second desk, a pipe, and mistakes in site.json.
- About 29,000 random bursts of keys and clicks, with kills and changes of day, which made 1,100 tickets, 218 of them switches. Each total, each day's cash, card and charges to accounts, and each day's total tonnage agreed with a separate calculation from the journal.
- Two years of 300 tickets a day. It started in under a second, and no step took over 0.2 s.

### Bugs
**1. Mending a price moves an earlier day's load to a bay where it wasn't tipped.**
- Input: with the sample site, T1 tips timber from 10,000 kg to 9,000, and closes. That day's tonnage has 1.000 t in Bay 2. The next day, timber moves to "Bay 5" in site.json, its price is put right to 90.00, and the desk is started again. Mend the ticket's price as NOTES.md says: `2`, Left, `c`, `m`, `t`, Enter, a reason and Enter. Then press `3`.
- Right answer: $5.00 is refunded, and the first day still has 1.000 t in Bay 2. Rule 5 counts each load in its bay. NOTES.md gives a material that's chosen again today's prices, and says nothing of today's bay.
- What it did: the refund is right, but the first day now has 0.000 t in Bay 2, and 1.000 t in Bay 5, which wasn't in use then. The correction's dialog shows only the money.

### For the owner to decide
Each of these was seen. All but 2 and 8 are gaps that README.md or NOTES.md names.
1. **A ticket that's found the next day to have been paid by card can't be put right.** `s` refuses it, which is the open question in NOTES.md. `c` says to refund $185.00 in cash and collect it by card, leaves the first day's takings wrong, and moves the money on the second, so neither day agrees with the till.
2. **A vehicle number that's typed without `v` can switch a ticket.** Close a cash ticket, and on screen 1 type `AB12 STU` and Enter. The `2` goes to screen 2, the `S` asks, and the Enter voids the newest ticket and reissues it by card. Each key did what was asked of it, and the result is shown and can be switched back, but rule 8 is there to stop such slips. Likewise `AB14 UXY` marks the selected stored weight as doubtful, with no question.
3. **A slow clock lets a switch change an earlier day's takings,** against rule 13. Close a cash ticket on the 7th and another on the 8th, set the clock back to the 7th, and close a third. `s` now takes the first with no warning, and the 7th's printed takings no longer hold.
4. **Setting the clock back can revive an expired weight,** against rule 2. The desk refused it as expired on the 8th, but saved nothing that day. With the clock at the 7th, it closed the ticket.
5. **An old journal can lose a payment with no warning,** if the receipt's file is gone too, as when a whole folder is restored or printed files are cleared away. ACME went from owing $85.00 to $185.00, and the desk started as usual. Tickets are checked in the same way.
6. **A wrong stored weight stays on the tickets that it closed.** T1 is stored at 8,000 kg by a slip for 9,000, and its next visit closes on that for $740.00. Correcting the first ticket makes the weight doubtful, but nothing points to the second, which is $185.00 too much.
7. **A material's first line decides its price and bay.** Timber that's tipped after it has moved to Bay 5 counts in Bay 2, if the same open ticket had timber before. Choosing it again on the last line, which is where a correction starts, leaves the price as it was.
8. **Delete pressed twice removes two readings.** On the first of three lines, it removes that one and then the last, and the notice gives only the second. General waste, concrete and timber became 3,000 kg of concrete.
9. **A trailer can be charged for with no question.** A truck with no stored weight lost 11,000 kg as general waste, which is under `usual_max_kg`. And a correction that left a truck 1,000 kg lighter than its stored weight asked to collect $185.00 more, with no warning.
10. **Money that's taken under a fast clock stays on that clock's day,** so both days' takings disagree with the till.
11. **A reprint has today's currency sign, and overwrites the original's file.** $185.00 became €185.00.

## 2027-01-07, a second look at the same code
Four more bugs were found. The first can charge the wrong amount, and the others are small.

### What was tried
All of it was on the built program. Power cuts still haven't been tried.
- A failing sync, with and without a retry, and at the start. Printing on a full disk, a terminal that's closed while typing, time zones, and both old releases' journals.
- 672 tickets and corrections and 364 payments and reversals over 14 months, with an account removed and put back. Each entry's date, number and amount, their order, and the balances on 40 printed statements agreed with a separate calculation from the journal.
- 15,000 random keys, pastes, clicks, turns of the wheel and changes of size, down to 1 by 1. Nothing panicked.
- Corrections that add a material or change the vehicle, a truck's next visit after dropping a trailer, crowded forms, and text with combining marks.

### Bugs
**1. Vehicle numbers and account codes lose their vowel signs, so two trucks become one.**
- Input: on screen 4, store 7,000 kg for `क १ ख १२३४`. Another truck, `को १ ख १२३४`, arrives at 15,000. Press `s`, `g`, and Enter twice. The numbers are in Devanagari, and begin "ka" and "ko".
- Right answer: `s` is refused, since the second truck has no stored weight. NOTES.md has only case, spaces and punctuation ignored, and a vowel is none of those.
- What it did: it charged $1,480.00 on the first truck's weight, and printed the first truck's number, `क१ख१२३४`. If the first is on site, `v` with the second's number goes to the first's ticket, and the next weight is saved there, against rule 6. Likewise the unlisted code `रीमा` (Rima) charged $185.00 to the account `राम` (Ram), and a site.json with both is refused for having a code twice.

**2. A correction that keeps the departure weight can make the stored weight doubtful.**
- Input: T1 tips general waste from 15,000 to 9,000, and is closed with `e`, which stores 9,000 kg. Add a missed load of concrete: `2`, `c`, `k`, `12000`, Enter, `s`, `c`, Enter, a reason and Enter. Then press `4`.
- Right answer: the weight is still good. The vehicle and the departure weight are the same, no trailer was added and the ticket wasn't cancelled, which are all the causes that NOTES.md gives.
- What it did: the refund of $427.50 is right, and the replacement closed on the stored weight, but that weight is now DOUBTFUL. Neither the dialog nor the message said so.

**3. A bay's name in Greek or Cyrillic can hide its material in the menu.**
- Input: name general waste's bay `Πλατφόρμα γενικών απορριμμάτων`, which is 30 columns. Open a ticket, and press `w`.
- Right answer: the row has the key, the start of the name and the price, as it does for an English name of 30 columns.
- What it did: the row has only "…", a wide gap and most of the bay. The key, the material and the price are all missing.

**4. The form cuts a digit from a charge.**
- Input: T1 arrives at 12,000, and tips general waste to 11,000, green waste to 10,000 and timber to 8,950, with `x` after each.
- Right answer: timber is $99.75, and its row has room for that.
- What it did: it showed `$99.7…`. The total is right.

### For the owner to decide
Each of these was seen, and none is in the list above.
1. **A payment that was "Not saved" can count after a restart.** The sync of ACME's $100.00 failed, and so did cutting the journal back, as on a disk that has turned read-only. The next start had the payment, with no warning and no printed receipt, and entering it again credited ACME twice. If only the sync fails, or it's tried again before quitting, all is well. README.md promises this only of "the running desk".
2. **A mistyped number can put a stranger's loads on an account.** T7 is opened as T1, which is ACME's, and put right with `n`. It stays on ACME, as NOTES.md says, so Enter twice charges ACME $555.00. T7's next visit then starts on ACME too.
3. **A stored weight stays trusted after its truck has left its trailer.** T1 is stored at 12,000 kg, drops its trailer of 3,000 and leaves at 9,000. It comes back without it at 15,000, and `s` charges for 3,000 kg in place of 6,000, with no question.
4. **Screen 4 takes any weight without a question.** 900, typed where 9,000 was stored, is trusted at once. The next load of 1,000 kg comes to $1,683.50 in place of $185.00, with no warning.
5. **A correction that adds a material can't get its original's stored weight back,** once that has expired or been replaced. No line can be put before the last, so the last has to be entered again. `s` then refuses an expired weight, and typing it prints it as a "Departure weight" that was never on the scale. If the truck has been weighed since, `s` takes the new weight, and the net weight changes.
6. **Correcting the vehicle on a stored weight loses the contamination.** `n` says to reweigh or remove the last line first. Removing it and using `s` again makes a clean line, so the surcharge of $495.00 is in the refund that's offered, unless the operator remembers `x`.
7. **A ticket that's left open overnight moves its load to the next day's tonnage,** as NOTES.md says. Once it's closed, the day on which it was tipped shows 0.000 t with no note, and no correction can move it back.
