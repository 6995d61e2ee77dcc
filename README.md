# Weighbridge Ticket Desk

This is a full-screen terminal program for the scale operator at a waste transfer station. A truck is weighed when it arrives, and again after it tips each kind of material. You type in those weights, and the desk works out what each material weighed and what it costs. It keeps many trucks' tickets open at once, and prints each customer's ticket, each bay's daily tonnage and the day's takings. It also keeps hauliers' accounts.

## A first ticket
Build the desk and start it, in a terminal of at least 80 columns by 24 rows:

    stet build
    tmp/main data

It makes the folder `data`, and gives it a sample station's materials and prices.

1. A truck arrives. Press `v`, and type `AB123`, `18400` and `Acme`, each followed by Enter. Those are its number, its weight in kilograms and the customer.
2. It tips concrete and comes back to the scale. Press `w`, then `c`, and type `12000` and Enter.
3. It tips timber. Press `w`, then `t`, and type `10750` and Enter.
4. Press Enter to see the total, and Enter again to close the ticket. The desk says "AB123 pays $390.75. Printed to tickets/000001.txt."
5. Press `q` to quit.

The desk prints by writing a text file for a 42-column printer. This is data/tickets/000001.txt, though yours has its own times:

    Sample Transfer Station
    WEIGHBRIDGE TICKET                  000001
    ------------------------------------------
    Vehicle                              AB123
    Customer                              Acme
    Payment                               Cash
    Arrived                   2027-01-07 12:00
    Left                      2027-01-07 12:00
    ------------------------------------------
    Arrival weight                   18,400 kg
      After Concrete                 12,000 kg
      After Timber                   10,750 kg
    Departure weight                 10,750 kg
    NET WEIGHT                        7,650 kg
    ------------------------------------------
    Concrete, Bay 3
      6,400 kg at $42.50/t             $272.00
    Timber, Bay 2
      1,250 kg at $95.00/t             $118.75
    TOTAL                              $390.75

**Those are sample prices.** Before you charge anyone, [set up your station](#setting-up-your-station), and read the [limits](#limits).

## Everyday work
The keys `1` to `6` choose a screen, and Esc leaves a dialog. Everything is saved as you enter it, so open tickets are still there at the next start.

On screen 1, `v` goes to a truck by its number, or opens a ticket if it has none. Numbers ignore case, spaces, punctuation and invisible characters. Accents, vowel signs and other marks on a letter do count, in any script, and Ö is the same whether it's typed as one character or two.

A new ticket starts with the customer of that truck's last visit, and on that visit's account if it had one. Otherwise it starts as cash. Press `p` to choose another way of paying, and `x` to mark the selected drop-off as contaminated, which adds a surcharge.

The desk starts with the first truck selected. After you close or discard a ticket, no truck is selected, so that a stray key can't change the next one. Choose one with `v` or a click, or press Down for the first or Up for the last.

If you opened a visit under the wrong number, mend it with `n`. Its customer and its way of paying each follow the number, unless you had changed them from what the wrong number starts with. The message says what changed.

At the end of the day, press `p` on screen 3 to print the tonnage, and on screen 6 to print the takings.

### Stored empty weights
If the desk knows what a truck weighs empty, the truck needn't come back to the scale after its last drop-off. Press `s` in place of `w`, and choose the material.

To store a weight, close the truck's ticket with `e`, which stores its departure weight, or press `w` on screen 4. Weigh the truck with its usual trailer. The weight is good for a set number of days, which is 90 in the sample, and then it expires.

When a truck is weighed out, the desk compares it with its stored weight. If they differ by more than the station's tolerance, Enter won't close the ticket. Press `e` to store the new weight, `u` to mark the old one as doubtful, or `l` if a heavy truck is leaving with part of its load. You can also mark a weight as doubtful with `u` on screen 4.

A weight that's expired or doubtful closes no visit. Weigh the truck empty again to give it a good one.

### Trailers
A customer doesn't pay for a trailer that's left in the yard. If the truck dropped only its trailer, press `w`, then `-`, and type the new reading. If it left the trailer while it tipped, press `t` on that line, and type the trailer's weight.

The desk asks about a trailer if a truck is much lighter than its stored weight, and warns of one if a drop-off is unusually heavy.

A truck that drops a trailer has to be weighed out, and that reading can't be stored as its empty weight. Closing the visit marks its stored weight as doubtful, and says so, unless the truck left within the tolerance of that weight.

### Corrections
A closed ticket is never changed. A correction voids it and prints a replacement, and both are kept.

1. On screen 2, select the ticket and press `c`. A copy opens on screen 1.
2. Change what was wrong, with the usual keys. Removing every line cancels the charge. Here, `n` changes only the number.
3. Press Enter. The desk shows both totals and what to collect or refund. It warns you if the trailer weight has fallen or a credit limit would be passed, but lets you go on.
4. Type a reason and press Enter. Until then the original stands, and `d` on the form discards the correction.

The money counts on the day that you close the correction. The load still counts on the original's day, so that day's tonnage changes.

A correction may keep the stored weight that closed its original, even if that has expired since. If it takes back the reading that a stored weight came from, that weight becomes doubtful.

**To mend a wrong price,** put site.json right and start again. Then correct the ticket, and choose the material again on its first line with `m`, which gives it today's prices. A material that the original had keeps the bay that it had there, on whichever line it's chosen, and even if its lines were removed first. Any other material gets today's bay.

### Switching between cash and card
If a ticket was closed as cash but paid by card, or the other way round, select it on screen 2, and press `s` and Enter. That voids it and prints a replacement with the same weights and charges, and nothing to collect or refund. In the takings, its total moves to the right way on the Corrections lines.

Do that on the day that it was paid, since `s` refuses it afterwards. It also refuses a ticket that's void, on an account or "not recorded", or that has a correction open.

### All the keys
| Screen | Key | What it does |
|-|-|-|
| 1 Scale | `v` | Goes to a vehicle by its number |
| | `w` | Takes the weight after a drop-off, or after only dropping a trailer |
| | `s` | Uses the stored empty weight for the last drop-off |
| | Enter | Closes the ticket |
| | `p` | Chooses how it's paid: `c` cash, `k` card, or `a` and an account's code |
| | `c` `n` `d` | Change the customer, change the vehicle number, discard the ticket |
| | Up, Down, Tab | Select a truck, or after Tab one of its lines |
| | `x` `t` | Mark that line as contaminated, enter a trailer that was left with it |
| | `k` `m` Delete | Change that line's weight, change its material, remove it |
| 2 Tickets | Left, Right, `t` | Show another day, or today |
| | `f` | Finds tickets by ticket or vehicle number |
| | `p` `c` `s` | Print the selected ticket again, correct it, switch it between cash and card |
| 3 Tonnage | Left, Right, `t` `p` | Show another day or today, print |
| 4 Empty weights | `w` `u` | Store an empty truck's weight, mark one as doubtful |
| 5 Accounts | Up, Down, Tab | Select an account, or after Tab one of its receipts |
| | `n` | Takes a payment: `c` cash, `k` card or `t` bank transfer, and then the amount and Enter |
| | `p` `r` | Print the selected receipt again, reverse its payment |
| | `s` | Shows this month's statement. There, Left and Right choose the month, `p` prints and Esc goes back |
| 6 Takings | Left, Right, `t` `p` | Show another day or today, print |

## Setting up your station
Edit site.json in the desk's folder, and start the desk again.

| In site.json | Meaning |
|-|-|
| `name`, `currency` | The station's name, and the sign that goes before each amount |
| A material's `key`, `name`, `bay` | The lower-case letter or digit that chooses it, what it's called, and where it's tipped |
| Its `per_tonne`, `minimum`, `surcharge_per_tonne` | Its price, its minimum charge, and the extra for contamination |
| Its `usual_max_kg` | Optional. A heavier drop-off gets a warning about a trailer |
| `empty_weight_days` | How long a stored empty weight is good for, counting the day it's weighed |
| `tolerance_kg` | How far an empty truck may be from its stored weight before that's questioned |
| `lightest_trailer_kg` | A truck that's lighter by this much or more is asked about a trailer, if that's also more than `tolerance_kg` |

### Accounts
If some hauliers pay later, add their accounts to site.json, above `"materials"`:

    "accounts": [
      {"code": "ACME", "name": "Acme Ltd", "credit_limit": 1110.00},
      {"code": "BOB", "name": "Bob's Bins"}
    ],

Codes have to differ, and are compared like vehicle numbers. Screen 5 shows what each account owes, takes its payments and prints its monthly statements. You can reverse a wrong payment there, and the reversal counts on the day that you make it.

A `credit_limit` is optional, and is 0 or more. A visit can't be closed on an account if that would raise the balance above the limit, so take a payment or choose another way of paying. An account that you remove after it has been used stays listed and takes payments, but it takes no new tickets.

### The folder, and backups
| File | What it has |
|-|-|
| site.json | Your settings. Back it up with the journal |
| journal.log | Every change, with its time. Back it up, and don't edit it |
| tickets/, tonnage/, receipts/, statements/, takings/ | What has been printed |

If site.json is missing and journal.log isn't empty, the desk says so, writes nothing and exits with 1. Put site.json back from a backup. If there's none, start the desk on a new folder to get the sample, enter your own prices in that site.json, and copy it over.

If journal.log has lost tickets or receipts that were printed, through damage or because it's an old backup, the desk says which and doesn't start. Restore a journal that has them. If there's none, move their files out of tickets/ or receipts/ and keep them, since their numbers will be given out again.

## Limits

### Slips at the keyboard
- **Weights are typed,** so the desk can't know that one really came from the scale.
- **Screen 4 takes any weight without a question.** If you type 900 for 9,000, the truck's next load on that weight is 8,100 kg too heavy. Read the figure in the list after you store it. If it's wrong, store the right one with `w`, and correct any ticket that it closed.
- **A vehicle number that's typed without `v` is taken as keys.** `AB12 STU` and Enter goes to screen 2 and switches the selected ticket between cash and card. `AB14 UXY` marks the selected stored weight as doubtful, with no question. Always press `v` first. After such a slip, switch the replacement back with `s` on the same day, or weigh that truck empty again.
- **Delete pressed twice removes two readings.** After the first press the last line is selected, so the second removes that, and the message gives only the second reading. Press Delete once, and look at the form. After a slip, remove the lines that came after the first lost one, and enter them all again in order. journal.log still has the readings. In a correction, you can discard it and start again.

### Stored weights and trailers
- **Some dropped trailers leave a stored weight trusted.** A trailer that's first recorded in a correction doubts no older stored weight. Nor does a truck that leaves within the tolerance, as it may if it drops its trailer but keeps about as much of its load. In both cases, mark the weight as doubtful with `u` on screen 4.
- **A trailer can be charged for with no question.** If the truck has no stored weight, only `usual_max_kg` can notice one. A correction's readings aren't compared with the stored weight at all. Enter any trailer that you know was left.
- **A wrong stored weight stays on the tickets that it closed,** even once it's doubtful. Find that truck's tickets with `f` on screen 2, and correct each.
- **A correction can doubt a weight that's right.** If the original stored its departure weight, and you enter the last line again with `s`, that weight becomes doubtful and nothing says so. Type the reading with `w` instead. If it has already happened, weigh the truck empty again.
- **A correction that adds a material can't get its original's stored weight back,** once that has expired or been replaced. Lines are only added at the end, so the last has to be entered again. `s` then refuses an expired weight, or takes the newer one and changes the net weight. Type the original's figure with `w` instead. It's printed as a "Departure weight", so say in the reason that it was a stored one.
- **Correcting the vehicle on a stored weight loses the last line's contamination.** `n` makes you remove or reweigh that line first, and `s` puts it back clean, so the surcharge would be refunded. Press `x` on the new line before you close the correction.

### Money and settings
- **An earlier day's ticket can't be switched between cash and card,** even if its amount was corrected today. You can change its way of paying with `c`, but that counts today, as a refund and a collection.
- **A payment that was "Not saved" can count after a restart,** if the disk failed so badly that the desk couldn't take the write back. There's no warning, and no receipt is printed. Trying again before you quit is safe. After a restart, look at the account's receipts on screen 5 before you enter it again. If it's there, print it with `p`, and if it's there twice, reverse one with `r`.
- **A long bay name in Greek or Cyrillic can hide its material in the menu.** At about 30 letters, the row loses its key, material and price, though the key still works. Give the bay a shorter name in site.json.

### A wrong clock
The desk takes the computer's clock on trust, so put a wrong one right before you go on.

If the clock is set back, a stored weight stays expired so long as the desk has saved something after its last day. A day on which nothing was saved goes unnoticed, so setting the clock back from such a day does bring the weight back.

With the clock set back, a correction or a reversal counts no earlier than what it takes back, or than the last ticket or receipt. Its dialog then says "Check the clock" and gives the day, and Esc leaves it for later. But once a ticket or a payment is saved under the slow clock, a correction, a switch or a reversal can change that earlier day's takings and that month's statements, with no warning.

After a clock that ran fast:
1. Put the clock right.
2. Close a new ticket or take a payment before you correct, switch or reverse anything. Until you do, a correction or a reversal may count on the fast clock's day, and a switch of one of today's tickets is refused.
3. Weigh a truck empty again if its stored weight now shows as expired, or is dated after today.

Tickets and payments that were saved under the fast clock keep its date, so look for them in that day's takings and tonnage, and that month's statements. Correcting, switching or reversing one counts on that day too, and step 2 then applies again.

### The folder
- **Only one desk at a time** may use a folder, and a second is turned away.
- **The journal is read at each start.** With a year of 300 tickets a day, that takes about a second and about 125 MB, and both grow with the journal.
- **A lost ticket or receipt is noticed only by its printed file, or a later one's.** If you restore a whole folder, the desk can't tell what's missing, so check it against your paper copies.
- **Don't go back to an earlier release** once a folder has been used with this one.
- **Tickets from before there were accounts are "not recorded",** and are on no account. A correction can put one on an account.
- **An earlier release dropped vowel signs from numbers and codes,** and what it saved keeps that spelling. Such an account stays listed as a removed one, with its balance. Such a truck's tickets and stored weight stay under the number without the signs. If that's another truck's number, mark the weight as doubtful on screen 4.

## What's proved
`stet prove` proves these rules for every input. The proofs start from the ticket and the edit that the screen passes in, and end at the figures that it's given to show or print. They trust the clock, and say nothing about an action that ends in a panic. [What's only tested](#whats-only-tested) says what they leave out on each subject.

**Weights.** A ticket's materials add up exactly to its arrival weight, less its departure weight and any trailers that were recorded. Each drop-off weighs the difference between the readings on each side of it, less its own trailer. A bay's tonnage is the sum of what that day's tickets have for it, leaving out the void ones, and together the bays have all that those trucks left behind.

**Prices.** Each material is charged once, for its own drop-offs, at its rate or its minimum, whichever is more. The surcharge is on its contaminated weight alone, and the total is the sum of the charges and the surcharges. The prices and the bay are those of its first drop-off, except that a correction keeps its original's materials in their bays. Putting the charges that don't fit the form into one row leaves their sum as it was.

**Open tickets.** A vehicle has one open visit at most, its number finds that visit, and a truck that has none can be given one. An edit changes what it names on the selected ticket, and nothing else. It's allowed if the readings still fit and the ticket doesn't end on a stored weight, though only a line with a material can be contaminated or given a trailer. When a visit's number is mended, the customer and the way of paying that came with the wrong number become the right one's. Closing or discarding a ticket leaves no truck selected.

**Stored weights.**
- No ticket is closed on a stored weight that has expired, is doubtful or is no longer the truck's own, except that a correction may keep its original's. The line that used the weight stays last, and stays marked, until it's reweighed or removed.
- Weighing an empty truck saves a trusted weight, dated that day and good for the station's number of days, unless the reading is 0 or can't be saved. Once anything is saved after its last day, it's expired whatever the clock says, until the truck is weighed empty again.
- A visit can't be closed with the truck lighter than its stored weight by more than the tolerance, until a trailer explains that, or the weight is replaced or marked doubtful.
- Closing a visit that dropped a trailer marks the stored weight as doubtful in the same change, unless the truck left within the tolerance of it. Storing a weight or closing a visit leaves other trucks' weights alone.
- All that a correction can do to a stored weight is mark it as doubtful, and only if the original weighed that truck out at that weight, on the day it was stored, with no trailer dropped.

**Closing and correcting.** The ticket that's closed is the one that was open, with its way of paying, and is dated at its closing. One with nothing wrong does close, if it can be saved. Closed tickets are numbered without gaps, and are never changed or removed. A ticket is void just when a later one replaces it. Only one can, and it has the original's times of arrival and departure. A correction that changes something, and keeps the rules on stored weights and removed accounts, is allowed unless the clock has been set back.

**Accounts.**
- An account's balance is exactly its tickets that aren't void, less its payments that aren't reversed.
- No visit is closed on an account that site.json lacks, or so that it raises a balance above its limit. A correction may pass a limit, and may keep its original's account.
- Any payment is accepted if it can be saved, and can be reversed just once, whole, on the same account and by the same method. Receipts are numbered without gaps, are never changed or removed, and have their account's new balance.
- A statement opens on the account's entries from all earlier months, and closes on what the next month opens on. What it lists is of that account and month, and adds up to the difference.

**Takings.** Over all days together, what's entered as cash, card or transfer is exactly the tickets paid that way that aren't void, and the payments that aren't reversed. A day's figures for each way have each of that day's entries once. A change adds its money to one day, and alters no other entry. A ticket or a payment counts on the clock's day. A correction, a switch or a reversal counts on the latest of the clock's day, the day of the last ticket or receipt, and the day of what it takes back.

**Switches.** A switch has its original's weights, charges and times, with card for cash or cash for card, and no other ticket is saved as a switch. It moves the total to the new way on the day that the replaced ticket counted on, and changes no account or other way. It's saved as one change, leaves the open tickets as they were, and leaves no correction open on either of its tickets. A cash or card ticket that isn't void, and has no correction open, is refused only for its date, or if the switch can't be saved.

**Saving.** A change is written and then synced before it's made. One that's refused isn't written, and one that can't be saved isn't made on the running desk. The sample site.json is written only after the journal has been found empty, and has opened.

## What's checked as it runs
Each change is checked against the desk before it's saved, and again whenever the journal is read. That covers a ticket's number, that it matches the open visit, that a correction has the original's times, that a switch is allowed and changes only the way of paying, a receipt's number and balance, and that a reversal matches its payment. Reading a ticket also checks the sum of its weights, and that its stored weight hadn't expired when the truck left. Its prices aren't worked out again.

## What's only tested
The rest is tested with examples, and with random shifts that are typed in and compared with two plain models, one of the weights and one of the money.

**Screens and paper.** All that's shown or printed is only tested, including the messages, the warnings, the suggested trailer weight, the list of accounts and the words for what to collect or refund. So is which truck and line a key acts on, and that no truck is selected until you choose one.

**Weights and prices.** Tests check that a material is given today's prices and bay when it's chosen, that the form starts from every charge and draws each amount whole, and the tonnage report's line for each material.

**Open tickets.** Tests check which spellings are the same number, and the customer and the way of paying that a number starts with. They check when a change of number is allowed, or an edit of a ticket that ends on a stored weight, and that an allowed edit goes on to be saved.

**Stored weights.** Tests check that no correction which takes back a stored weight's reading is missed, and that an expired weight stays expired after a restart.

**Closing and correcting.** Tests check that a correction starts as a copy of its original, and that an allowed correction or reversal goes on to be saved.

**Accounts and takings.** Tests check the reading of a typed amount, and that a statement has a line for every entry, in order, with the right number and vehicle. They check whether an entry goes under tickets, corrections or payments, and the net that's charged to accounts.

**Switches.** Tests check the finding of the day on which a corrected ticket was first paid, that a ticket paid today isn't refused for its date, and that a switch has nothing to collect or refund.

**Saving.** Tests read the journal back after a kill, a power cut, a failing disk or damage, and read journals from earlier releases. They check the finding of an empty journal and of the last printed ticket and receipt, and that the desk stops and writes nothing if it has lost site.json. They also check that a second desk is turned away, that the desk's time is the computer's clock in the station's time zone, and that a year of tickets opens.

## Finding your way in the code
SPEC.md is the brief, and NOTES.md has the rules that this page doesn't give. To check a change, run `stet prove --thorough` and `stet test --thorough --scripts`.

| In src/ | What's there |
|-|-|
| desk.stet, desk/ | All that the desk remembers, and its rules, with a part for each subject |
| journal.stet | Saving each change, and making them all again at the start |
| app.stet, app/ | The screens' state and the operator's actions. Every change goes through app/commit.stet |
| view.stet | The whole screen, which leads to each of the six and to the dialogs |
| messages.stet, refusal.stet, paper.stet | The words for what was done, what was refused and what's printed |
| operator.tests, samples.tests | The helpers and the values that the tests share |
| model.tests, money_model.tests | The two plain models |
