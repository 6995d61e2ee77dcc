# Notes

## Rules that must always hold
1. The materials on my ticket add up exactly to what I weighed on arrival, less what I weighed on leaving, less any trailer that I dropped. I never pay for the trailer.
2. An expired stored empty weight never closes my ticket.
3. A correction never changes or removes the original ticket. It voids it and replaces it, once.
4. I pay each material's rate or its minimum charge, whichever is more, and a surcharge only on what was contaminated.
5. The day's tonnage counts each load once: in its bay, and never from a void ticket.
6. A weight that I enter for one truck never changes another truck's ticket.
7. Whatever the desk has accepted is still there after a crash or a power cut.
8. Once I've closed or discarded a ticket, no key changes another until I've chosen it.
9. An empty weight that the desk's own record shows to have expired never closes a new visit.
10. The desk never puts the sample's prices in place of mine.
11. My account's balance is exactly its tickets that aren't void, less its payments that aren't reversed. Each month's statement opens where the last one closed.
12. Every cent that's collected or refunded is in the takings once.
13. A correction or a reversal never changes an earlier day's takings, or an earlier month's statement.
14. A switch never changes a weight or a charge, or what cash and card come to together.
15. A switch is saved whole or not at all, and never leaves a correction open.
16. Two numbers or codes that differ in a vowel sign are never taken for the same one.
17. Once I close a visit with a dropped trailer on it, the truck's stored weight closes no visit until the truck is weighed empty again, unless it left within the tolerance of that weight. A trailer that's first recorded in a correction doubts no older stored weight.
18. Mending a price never moves tonnage between bays.

## Other rules
- Weights are whole kilograms, from 1 to 999,999. Each reading has to be lower than the one before, so picking up a trailer needs a new ticket.
- The minimum charge is for each material on a ticket, after adding up all the times that it was tipped.
- Contamination is charged by the tonne, on the contaminated drop-offs alone, on top of any minimum charge.
- Each line keeps the prices that it was entered at. A material that's chosen during a correction gets today's, which is how a wrong price is mended.
- If a material's lines differ, the first one's prices and bay apply. So choosing it again on a later line mends nothing, and a load that's tipped after its material has moved counts in the first line's bay.
- A material is known by its name, so one that has been renamed gets today's bay in a correction. The menu shows the bay that each will get.
- There's no tax. The customer is free text, and has nothing to do with the account.
- A material's price and its surcharge are each rounded to the cent, with half a cent going up.
- In a vehicle number or an account's code, a mark that isn't on a letter counts only if it belongs to one script, as a Devanagari vowel sign does. So an accent on a digit, a space or punctuation is ignored. Marks alone aren't a number.
- A new ticket's customer starts as the one on that vehicle's last visit, as corrected.
- A new ticket starts on the account of that visit if site.json still has it, and otherwise as cash.
- A visit can't be closed on an account if that would raise its balance above its limit. So one for 0.00 closes even if the account is over. Open tickets hold no credit.
- An account that's removed from site.json stays listed if a ticket was ever closed on it or it made a payment, under the name that it last had then. It takes payments and reversals, but no ticket, even for 0.00, except a correction of one that was on it. It has no limit.
- Tickets from before there were ways of paying are "not recorded", and on no account. That way can't be chosen.
- A correction that was open before there were ways of paying starts as "not recorded", like its original. Other tickets that were open then start as cash.
- A ticket gets its number when it's closed. One that's discarded has none, and stays only in the journal.
- A stored empty weight is of the truck with its usual trailer. Its last day is fixed when it's stored, and one that's dated after today can't be used.
- A doubtful stored empty weight can't close a ticket until the truck is weighed empty again.
- A correction may keep the stored empty weight that closed its original, even if that has expired since. Any other stored weight has to be good on the day that the ticket is closed.
- A truck that drops a trailer has to be weighed out, and that weight can't be stored as its empty weight.
- Closing such a visit makes the truck's stored weight doubtful, in the same saved change, and the message says so. That's skipped if it leaves within `tolerance_kg` of that weight. Corrections, switches and tickets that were closed before this rule don't do it.
- A weight that's expired or doubtful is still compared with the scale, to notice a trailer. With no stored weight, only `usual_max_kg` can notice one.
- A truck that leaves heavier than its stored weight is asked about too, since it may still have part of its load. A trailer that it dropped counts toward that, unless the truck matches its stored weight without it.
- If a truck's stored weight changes while its ticket is open, the line that used the old one has to be entered again.
- A correction needs a reason and a difference, which may be just the way of paying. The original stands until the correction is closed. Removing every line cancels the charge.
- A correction's readings aren't compared with the stored empty weight. The dialog for its reason shows the original's total and the new one. If it has less trailer weight in all than the original, counting trailers that were weighed by themselves, the dialog warns with both weights, and it may still be closed.
- A correction starts with its original's way of paying. It takes back the original's total under that way, and enters its own total under its own, both on the day that it's closed. It's warned about, and not refused, if it raises a balance above its limit.
- If the clock has been set back, a correction or a reversal counts on the latest of three days: the clock's, that of what it takes back, and that of the last ticket or receipt that was saved. Its dialog says so if that isn't the clock's.
- New tickets and payments always count on the clock's day. Corrections and reversals of older ones then do too, since the desk can't tell a slow clock from one that has been put right.
- The desk can't know that a "not recorded" ticket was paid, so its correction says to refund only if it was.
- A switch is a correction that's closed at once, and changes only cash to card or card to cash. It moves the total between their Corrections lines on the day that it was paid, and has nothing to collect or refund. A correction that's made with `c` is never a switch, whatever its reason.
- A ticket can't be switched if it's void, on an account or "not recorded", or has a correction open.
- Rule 13 has no exception for a switch, so `s` refuses a ticket if any of it was paid before the day on which a correction of it would now count. One for 0.00 moves nothing, so its day doesn't matter.
- A corrected ticket was paid when its original was, if it kept the way of paying and the original wasn't for 0.00. Otherwise it was paid on the day that the correction counted on.
- Like any correction, a switch leaves no truck selected on the Scale screen. If the list on screen 2 wouldn't have the replacement, as after finding the original by its number, it goes to the replacement's day.
- A correction never changes the times of arrival and departure, and never stores an empty weight.
- A stored empty weight becomes doubtful when a correction takes back the reading that it came from, by changing the vehicle or the departure weight, adding a trailer or cancelling the ticket. It's taken to come from any ticket on which that truck was weighed out at that weight on that day. Tickets that it has already closed stand until they're corrected.
- A reprint has today's station name and currency sign, with the original's amounts, and replaces the ticket's file.
- Printing a void ticket writes NUMBER-void.txt, and leaves the original's file alone.
- A payment is from 0.01 to 999,999.99, with two decimals at most, and commas only between thousands. It may leave the account in credit.
- A payment is reversed whole, once, with a reason, whatever the limit. A reversal has its own receipt, and can't be reversed.
- A receipt that's printed again has the account's name and balance as they were. Printing a reversed payment's writes NUMBER-reversed.txt, and leaves the original's file alone.
- Within a day, a statement's entries are in the order in which they were saved. A correction that stays on the account is one entry, for the difference, even if that's 0.00. One that leaves the account shows the original's vehicle.
- In the takings, the net charged to accounts is that of tickets and corrections, without payments. "Not recorded" is left out if it's 0.00.
- At 80 by 24 or larger, the form never cuts an amount. It has room for six rows of charges at that size, or five under a notice, and more on a taller terminal. If they don't all fit, the last says how many more there are and what those come to, counting a surcharge as one.
- A printed line that's wider than 42 columns goes on in the next, and nothing is cut from it.
- A load counts for the local day on which its ticket was closed. A correction counts for the original's day, so that day's tonnage changes.
- Tonnage leaves out open tickets, and says how many of that day's there are.
- An incomplete last line of the journal is moved to incomplete-….log, with a warning on the screen and on standard error. Damage in that line looks the same, and so does a damaged stretch that covers the start of that line, so all that it touches is moved too. Damage anywhere else stops the program from starting.
- The program doesn't start if tickets/ has a ticket, or receipts/ a receipt, that the journal lacks, or if either can't be listed. A lost one that has no file there, and no later one that has, goes unnoticed.
- The sample site.json is written only if the journal is empty or missing and no ticket or receipt has been printed. A journal that has just an incomplete line isn't empty.
- One desk at a time may use a folder.
