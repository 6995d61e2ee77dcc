# Notes

## Rules that must always hold
1. The materials on my ticket add up exactly to what I weighed on arrival, less what I weighed on leaving, less any trailer that I dropped. I never pay for the trailer.
2. A stored empty weight that has expired, by the clock or by the desk's own record, never closes my ticket. Only a correction may keep the one that closed its original.
3. A correction never changes or removes the original ticket. It voids it and replaces it, once.
4. I pay each material's rate or its minimum charge, whichever is more, and a surcharge only on what was contaminated.
5. The day's tonnage counts each load once: in its bay, and never from a void ticket. Mending a price never moves it to another bay.
6. A weight that I enter for one truck never changes another truck's ticket.
7. Whatever the desk has accepted is still there after a crash or a power cut.
8. Once I've closed or discarded a ticket, no key changes another until I've chosen it.
9. Once I close a visit with a dropped trailer on it, the truck's stored weight closes no visit until the truck is weighed empty again, unless it left within the tolerance of that weight. A trailer that's first recorded in a correction doubts no older stored weight.
10. The desk never puts the sample's prices in place of mine.
11. My account's balance is exactly its tickets that aren't void, less its payments that aren't reversed. Each month's statement opens where the last one closed.
12. Every cent that's collected or refunded is in the takings once.
13. A correction, a switch or a reversal never changes an earlier day's takings, or an earlier month's statement.
14. A switch never changes a weight or a charge, or what cash and card come to together. It's saved whole or not at all, and never leaves a correction open.
15. Two numbers or codes that differ in a vowel sign are never taken for the same one.

## Other rules
These are the ones that neither SPEC.md nor README.md gives.

### Weights and prices
- Weights are whole kilograms, from 1 to 999,999. Each reading has to be lower than the one before, so picking up a trailer needs a new ticket.
- Contamination is charged by the tonne, on top of any minimum charge. A material's price and its surcharge are each rounded to the cent, with half a cent going up. There's no tax.
- Each line keeps the prices and the bay that it was entered at. Since a material's first line decides, choosing it again on a later line mends nothing, and a load that's tipped after its material has moved counts in the first line's bay.
- A material is known by its name, so one that has been renamed gets today's bay in a correction. The menu shows the bay that each will get.
- A load counts for the local day on which its ticket was closed. Tonnage leaves out open tickets, and says how many of that day's there are.

### Tickets
- In a vehicle number or an account's code, a mark that isn't on a letter counts only if it belongs to one script, as a Devanagari vowel sign does. So an accent on a digit, a space or punctuation is ignored. Marks alone aren't a number.
- A new ticket starts from its truck's last visit as corrected, and as cash if that visit's account has been removed. The customer is free text, and has nothing to do with the account.
- A ticket gets its number when it's closed. One that's discarded has none, and stays only in the journal.
- "Not recorded" can't be chosen. A correction that was open before there were ways of paying starts as that, and other tickets that were open then start as cash. The desk can't know that a "not recorded" ticket was paid, so its correction says to refund only if it was.

### Stored weights
- A weight's last day is fixed when it's stored, and one that's dated after today can't be used. If it changes while a ticket is open, the line that used the old one has to be entered again.
- A weight that's expired or doubtful is still compared with the scale. A trailer that the truck dropped counts toward its being too heavy, unless it matches its stored weight without that.
- A weight is taken to come from any ticket on which that truck was weighed out at that weight on that day. A correction takes that reading back by changing the vehicle or the departure weight, ending on a stored weight, adding a trailer or cancelling the ticket.

### Corrections and switches
- A correction needs a difference, which may be just the way of paying. It takes back the original's total under the original's way, and enters its own total under its own. One that's made with `c` is never a switch, whatever its reason.
- Its warning about a trailer gives both tickets' trailer weights in all, counting trailers that were weighed by themselves.
- `s` refuses a ticket if any of it was paid before the day on which a correction of it would now count, unless it's for 0.00. A corrected ticket was paid when its original was, if it kept the way of paying and the original wasn't for 0.00. Otherwise it was paid on the day that the correction counted on.
- A switch leaves no truck selected on the Scale screen. If the list on screen 2 wouldn't have the replacement, as after finding the original by its number, it goes to the replacement's day.

### Accounts
- A visit for 0.00 closes even if its account is over its limit. Open tickets hold no credit.
- A removed account is listed if a ticket was ever closed on it or it made a payment, under the name that it last had then. It has no limit, and takes reversals, but no new ticket even for 0.00.
- A payment is from 0.01 to 999,999.99, with two decimals at most, and commas only between thousands. It may leave the account in credit.
- A reversal needs a reason, and may pass a limit. It has its own receipt, and can't be reversed.
- Within a day, a statement's entries are in the order in which they were saved. A correction that stays on the account is one entry, for the difference, even if that's 0.00. One that leaves the account shows the original's vehicle.
- In the takings, the net charged to accounts is that of tickets and corrections, without payments. "Not recorded" is left out if it's 0.00.

### The screen and paper
- At 80 by 24 or larger, the form never cuts an amount. It has room for six rows of charges at that size, or five under a notice, and more on a taller terminal. If they don't all fit, the last says how many more there are and what those come to, counting a surcharge as one.
- A printed line that's wider than 42 columns goes on in the next, and nothing is cut from it.
- A reprint has today's station name and currency sign, with the original's amounts, and replaces the file. A receipt's has the account's name and balance as they were.
- Printing a void ticket writes NUMBER-void.txt, and a reversed payment NUMBER-reversed.txt, beside the original's file.

### Starting
- An incomplete last line of the journal is moved to incomplete-….log, with a warning on the screen and on standard error. Damage in that line looks the same, and so does a damaged stretch that covers the start of that line, so all that it touches is moved too. Damage anywhere else stops the program from starting.
- The program doesn't start if tickets/ or receipts/ can't be listed.
- The sample site.json is written only if the journal is empty or missing and no ticket or receipt has been printed. A journal that has just an incomplete line isn't empty.
