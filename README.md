# Weighbridge Ticket Desk

A full-screen terminal form for the scale operator at a waste transfer station. It keeps many trucks' tickets open at once, prices mixed loads from the weights between drop-offs, and prints customer tickets and each bay's daily tonnage. It also keeps hauliers' accounts, and prints their receipts and statements and the day's takings.

    stet build
    tmp/main data

It needs a terminal of 80 by 24 or more. The folder, here `data`, is made on the first run, and holds everything:

| File | What it has |
|-|-|
| site.json | The station's materials, bays, prices and accounts. **It starts as a sample,** so edit it and start again. Back it up with the journal |
| journal.log | Every change, with its time. Back it up, and don't edit it |
| tickets/, tonnage/, receipts/, statements/, takings/ | What has been printed, as text for a 42-column printer |

If site.json is missing and journal.log isn't empty, the desk says so, writes nothing and exits with 1. Put site.json back from a backup. If there's none, start the desk on a new folder to get the sample, enter your own prices in that site.json, and copy it over.

If journal.log has lost tickets or receipts that were printed, through damage or because it's an old backup, the desk says which and doesn't start. Restore a journal that has them. If there's none, move their files out of tickets/ or receipts/ and keep them, since their numbers will be given out again.

## A first ticket
1. A truck arrives. Press `v`, and type `AB123`, `18400` and `Acme`, each followed by Enter.
2. It tips concrete and comes back. Press `w`, then `c`, and type `12000` and Enter.
3. It tips timber. Press `w`, then `t`, and type `10750` and Enter.
4. Press Enter twice. The truck pays $390.75 in cash, and its ticket is in data/tickets/000001.txt.

Between any of those steps, `v` goes to another truck, or opens a ticket for a new one. The desk starts with the first truck selected. After a ticket or a correction is closed or discarded, none is, and the keys that act on a ticket do nothing until you choose one: by `v` or a click, Down for the first, or Up for the last.

## Keys
`1` to `6` choose a screen, Esc leaves a dialog, and `q` quits. Open tickets are still there at the next start.

| Screen | Key | What it does |
|-|-|-|
| 1 Scale | `v` | Goes to a vehicle by its number |
| | `w` | Takes the weight after a drop-off, or after only dropping a trailer |
| | `s` | Uses the stored empty weight for the last drop-off |
| | Enter | Closes the ticket, and asks about a missing trailer or a doubtful stored weight |
| | `p` | Chooses how it's paid: `c` cash, `k` card, or `a` and an account's code |
| | `c` `n` `d` | Change the customer, change the vehicle number, discard the ticket |
| | Up, Down, Tab | Select a truck, or after Tab one of its lines |
| | `x` `t` | Mark that line as contaminated, enter a trailer that was left with it |
| | `k` `m` Delete | Change that line's weight, change its material, remove it |
| 2 Tickets | Left, Right, `t` `f` | Another day, today, find by ticket or vehicle number |
| | `p` `c` | Print again, or correct on the Scale screen. Closing the correction shows both totals and what to collect or refund, warns if it has less trailer weight or passes a credit limit, and voids the original |
| | `s` | Switches the selected ticket from cash to card, or from card to cash. Enter confirms |
| 3 Tonnage | Left, Right, `t` `p` | Another day, today, print |
| 4 Empty weights | `w` `u` | Store an empty truck's weight, mark one as doubtful |
| 5 Accounts | Up, Down, Tab | Select an account, or after Tab one of its receipts |
| | `n` | Takes a payment: `c` cash, `k` card or `t` bank transfer, and then the amount and Enter |
| | `p` `r` | Print the selected receipt again, reverse its payment |
| | `s` | Shows this month's statement. There, Left and Right choose the month, `p` prints and Esc goes back |
| 6 Takings | Left, Right, `t` `p` | Another day, today, print |

## Vehicle numbers
Vehicle numbers and account codes ignore case, spaces, punctuation and invisible characters. Vowel signs, accents and other marks on a letter count, in any script, and Ö is the same whether it's typed as one character or two.

What's already saved keeps its saved spelling, even if an earlier release dropped its signs. So an account whose code lost its signs stays listed under that spelling, as a removed one, with its balance. Likewise a truck's tickets and stored weight stay under the number without the signs. If that's another truck's number, mark the weight as doubtful on screen 4.

When `n` changes an open visit's number, its customer and its way of paying are taken separately. One that's the same as a new ticket for the old number would start with becomes what a new ticket for the right number would start with. One that differs stays. The message says what changed. In a correction, `n` changes neither.

## Accounts and takings
List the accounts in site.json, and start again:

    "accounts": [
      {"code": "ACME", "name": "Acme Ltd", "credit_limit": 1110.00},
      {"code": "BOB", "name": "Bob's Bins"}
    ],

A new ticket starts on the account of its truck's last visit, or else as cash. It can't be closed on an account if that would raise the balance above the limit, so take a payment or choose another way. An account that you remove after it has been used stays listed and takes payments, but no new tickets.

A correction takes back its original's total and enters its own, on the day that it's closed. A reversal counts on its own day too. If the clock has been set back, either may count on a later day, and its dialog says which. Tickets from before there were accounts are "not recorded", and a correction can put one on an account. Once a folder has been used with this release, don't go back to an earlier one.

## Mending a price
Put site.json right and start again. Then correct the ticket, and choose the material again on its first line, with `m`. That gives it today's prices.

In a correction, a material that the original had keeps the bay that it had there, on whichever line it's chosen, and even if its lines were removed first. Any other material gets today's bay.

## Switching between cash and card
If a ticket was closed as cash but paid by card, or the other way round, select it on screen 2, and press `s` and Enter. That voids it and prints a replacement with the same weights and charges, and nothing to collect or refund. In the takings, its total moves to the right way on the Corrections lines.

Do that on the day that it was paid. No correction changes an earlier day's takings, so after that day `s` refuses it, even if its amount has been corrected since. `c` can still change its way of paying, but that counts today, as a refund and a collection. `s` also refuses a ticket that's void, on an account or "not recorded", or that has a correction open.

## After a clock that ran fast
1. Put the computer's clock right.
2. Close a new ticket or take a payment before you correct, switch or reverse anything. Until you do, a correction or a reversal counts on the day of the last ticket or receipt, which may be the fast clock's. Its dialog then says "Check the clock", and Esc leaves it for later. A switch of one of today's tickets is refused until then.
3. Weigh a truck empty again if its stored weight now shows as expired, or is dated after today.

Tickets and payments that were saved under the fast clock keep its date, so look for them in that day's takings and tonnage, and that month's statements. Correcting, switching or reversing one counts on that day too, and step 2 then applies again.

## Settings
| In site.json | Meaning |
|-|-|
| `empty_weight_days` | How long a stored empty weight is good for, counting the day it's weighed |
| `tolerance_kg` | How far an empty truck may be from its stored weight before that's questioned |
| `lightest_trailer_kg` | A truck that's lighter by this much or more is asked about a trailer, if that's also more than `tolerance_kg` |
| A material's `key`, `name`, `bay` | The letter or digit that chooses it, and where it's tipped |
| `per_tonne`, `minimum`, `surcharge_per_tonne` | Its price, its minimum charge, and the extra for contamination |
| `usual_max_kg` | Optional. A heavier drop-off gets a warning about a trailer |
| An account's `code`, `name` | Codes have to differ, and are compared like vehicle numbers |
| `credit_limit` | Optional, and 0 or more. The most that a new ticket may leave the account owing |

A stored empty weight also counts as expired, whatever the clock says, once the desk has saved anything dated after its last day since it was stored. Weighing the truck again gives a good weight, so a clock that ran fast costs one weighing. A day on which nothing was saved goes unnoticed, so setting the clock back from such a day does bring a weight back.

A trailer that's first recorded in a correction doubts no older stored weight, and nor does a truck that leaves within the tolerance of its own. In both cases, mark the weight as doubtful with `u` on screen 4.

## What's proved
**Weights and prices**
- A ticket's materials add up exactly to its arrival weight, less its departure weight and any trailers that were recorded.
- Each drop-off weighs the difference between the readings on each side of it, less its own trailer. A material is charged for its own drop-offs and no others.
- Each material is charged once, at its rate or its minimum, whichever is more. The surcharge is on its contaminated weight alone. The prices and the bay are those of its first drop-off, except that a correction keeps each of its original's materials in the bay that it had there.
- The total is the sum of the charges and the surcharges.
- Putting the charges that don't fit the form into one row leaves their sum as it was. That the form starts from every charge, and draws each amount whole, is only tested.
- A bay's tonnage is the sum of what that day's tickets have for it, leaving out the void ones. Together the bays have all that those trucks left behind. That a material is given today's prices and bay when it's chosen is only tested.

**Open tickets**
- An edit is made on the selected ticket, and leaves the others as they were. It changes what it names and nothing else, except that a visit's customer and way of paying follow its number, by the rule above.
- No change of a visit's number is saved with the customer or the way of paying that the old number starts with, unless the new one starts with it too. Finding what a number starts with is only tested.
- Closing or discarding a ticket or a correction leaves no truck selected. That it stays so until you choose one is only tested.
- A vehicle has one open visit at most, and looking up its number finds that one. A truck that has none can be given one. Which spellings are the same number, and that vowel signs count, are only tested.
- A line that came from a stored empty weight stays last, and stays marked through every edit until it's reweighed or removed.
- An edit is allowed if the readings still fit, though only a line with a material can be contaminated or given a trailer. For a change of vehicle number, or a ticket that ends on a stored weight, that's only tested.

**Closing**
- The ticket that's closed is the one that was open, with its way of paying, and is dated at its closing. One with nothing wrong does close, if it can be saved.
- No ticket is closed on a stored empty weight that has expired, is marked doubtful or is no longer the truck's own. A correction may keep the one that closed the original, but any other has to be good on the day of the correction.
- Once a change is saved with a date after a weight's last day, that weight counts as expired whatever the clock says, until its truck is weighed empty again. Marking it as doubtful doesn't undo that. That a restart gives each change its date again is only tested.
- A truck that leaves lighter than its stored weight by more than the tolerance can't be closed until a trailer explains that, or the stored weight is replaced or marked doubtful. A correction's readings aren't compared.
- Closing a visit that dropped a trailer marks its truck's stored weight as doubtful, in the same change, unless the truck left within the tolerance of that weight. The message that says so is only tested.
- Weighing an empty truck saves that reading as trusted, whatever was stored before, unless it's 0 or can't be saved.
- A usable stored weight is dated the day it's stored, and has the site's number of days. Storing one, or closing a visit, leaves other trucks' weights as they were.
- A correction that takes back the reading behind a stored weight marks that weight as doubtful, and changes no other. The original has to have weighed that truck out at that weight, on that day, with no trailer dropped. That no such correction is missed is only tested.

**Money**
- An account's balance is exactly its tickets that aren't void, less its payments that aren't reversed.
- Over all days together, what's entered as cash, card or transfer is exactly the tickets paid that way that aren't void, and the payments that aren't reversed. A day's tickets, corrections and payments for each way are the sums of that day's entries, and together have each once. That an entry is put under the right one of those three, and the net charged to accounts, are only tested.
- A change adds its money to one day, and alters no other entry. A ticket or a payment counts on the clock's day. A correction, a switch or a reversal never counts before the clock's day, the day of the last ticket or receipt, or the day of what it takes back. That it counts today when the clock is right is only tested.
- A statement opens on the account's entries from all earlier months, and closes on what the next month opens on. What it lists is of that account and month, and adds up to the difference. That it has a line for every entry, in order, with the right number and vehicle, is only tested.
- No visit is closed on an account that site.json lacks, or so that it raises a balance above its limit. A correction may pass a limit, and may keep its original's account.
- Receipts are numbered without gaps, are never changed or removed, and have their account's new balance. Any payment is accepted if it can be saved, and can be reversed just once, for its whole amount, on the same account and by the same method.

**Switches**
- A switch has its original's weights, charges and times, with card for cash or cash for card. No other ticket is saved as a switch.
- It adds the ticket's total to its new way. Cash and card together come to what they did, and no account or other way changes.
- It moves the total on the day that the ticket it replaces counted on. Finding the day on which a corrected ticket was first paid is only tested.
- It's saved as one change, leaves the open tickets as they were, and leaves no correction open on either of its tickets.
- A cash or card ticket that isn't void, and has no correction open, is refused only for its date, or if the switch can't be saved. That one paid today isn't refused for its date is only tested.

**The record**
- Closed tickets are numbered without gaps, and are never changed or removed. A ticket is void just when a later one replaces it, and only one can.
- A replacement has the original's times of arrival and departure, and so counts for its day. A correction that changes something, and keeps the rules on stored weights and removed accounts, does close, unless the clock has been set back.
- A change is written and then synced before it's made. One that's refused isn't written, and one that can't be saved isn't made on the running desk.
- The sample site.json is written only after the journal has been found empty, and has opened. That check itself, and that the desk otherwise stops and writes nothing, are only tested.

**Where the proofs stop**
- They take the computer's clock on trust. If it's set back, an expired weight can be used again unless something was saved after its last day. And once a ticket or a payment is saved under a slow clock, a correction, a switch or a reversal can change that earlier day's takings and that month's statements, with no warning.
- They start from the ticket and the edit that the screen passes in, and end at the figures that it's given to show or print. They say nothing about an action that ends in a panic.
- That a correction starts as a copy of its original is only tested. So is that an edit, a correction or a reversal that's allowed goes on to be saved.

## What's checked as it runs
Each change is checked against the desk before it's saved, and again whenever the journal is read. That covers a ticket's number, that it matches the open visit, that a correction has the original's times, that a switch is allowed and changes only the way of paying, a receipt's number and balance, and that a reversal matches its payment. Reading a ticket also checks the sum of its weights, and that its stored weight hadn't expired when the truck left. Its prices aren't worked out again.

## What's only tested
- The screens and keys, including which truck and line a key acts on, the customer and the trailer weight that are suggested, the warning about an unusually heavy drop-off, and the totals and the trailer warning that a correction shows. Random shifts are typed in and compared with a plain model.
- The way of paying that a ticket starts with, reading an amount that's typed, the list of accounts, the words for what a correction collects or refunds, and that a switch asks for nothing. Random tickets, corrections, switches, payments and reversals are typed in, and the balances, statements and takings are compared with a plain model.
- The printed text, with its width and its totals, and the tonnage report's lines for each material.
- That the desk's time is the computer's clock, in the station's time zone.
- Reading the journal back after a kill, a power cut, a failing disk or damage, and reading one from the first release. So is finding the last printed ticket and receipt, which the journal has to have.
- Turning away a second desk.
- With a year of 300 tickets a day, it starts in about a second and takes about 125 MB, and both grow with the journal.

Weights are typed, so the desk can't know that one really came from the scale.
