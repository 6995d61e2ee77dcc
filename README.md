# Weighbridge Ticket Desk

A full-screen terminal form for the scale operator at a waste transfer station. It keeps many trucks' tickets open at once, prices mixed loads from the weights between drop-offs, and prints customer tickets and each bay's daily tonnage.

    stet build
    tmp/main data

It needs a terminal of 80 by 24 or more. The folder, here `data`, is made on the first run, and holds everything:

| File | What it has |
|-|-|
| site.json | The station's materials, bays and prices. **It starts as a sample,** so edit it and start again |
| journal.log | Every change, with its time. This is the file to back up. Don't edit it |
| tickets/, tonnage/ | What has been printed, as text for a 42-column printer |

## A first ticket
1. A truck arrives. Press `v`, and type `AB123`, `18400` and `Acme`, each followed by Enter.
2. It tips concrete and comes back. Press `w`, then `c`, and type `12000` and Enter.
3. It tips timber. Press `w`, then `t`, and type `10750` and Enter.
4. Press Enter twice. The truck pays $390.75, and its ticket is in data/tickets/000001.txt.

Between any of those steps, `v` goes to another truck, or opens a ticket for a new one.

## Keys
`1` to `4` choose a screen, Esc leaves a dialog, and `q` quits. Open tickets are still there at the next start.

| Screen | Key | What it does |
|-|-|-|
| 1 Scale | `v` | Goes to a vehicle by its number |
| | `w` | Takes the weight after a drop-off, or after only dropping a trailer |
| | `s` | Uses the stored empty weight for the last drop-off |
| | Enter | Closes the ticket, and asks about a missing trailer or a doubtful stored weight |
| | `c` `n` `d` | Change the customer, change the vehicle number, discard the ticket |
| | Up, Down, Tab | Select a truck, or after Tab one of its lines |
| | `x` `t` | Mark that line as contaminated, enter a trailer that was left with it |
| | `k` `m` Delete | Change that line's weight, change its material, remove it |
| 2 Tickets | Left, Right, `t` `f` | Another day, today, find by ticket or vehicle number |
| | `p` `c` | Print again, or correct on the Scale screen. Closing the correction voids the original |
| 3 Tonnage | Left, Right, `t` `p` | Another day, today, print |
| 4 Empty weights | `w` `u` | Store an empty truck's weight, mark one as doubtful |

## Settings
| In site.json | Meaning |
|-|-|
| `empty_weight_days` | How long a stored empty weight is good for, counting the day it's weighed |
| `tolerance_kg` | How far an empty truck may be from its stored weight before that's questioned |
| `lightest_trailer_kg` | A truck that's lighter by this much or more is asked about a trailer |
| A material's `key`, `name`, `bay` | The letter or digit that chooses it, and where it's tipped |
| `per_tonne`, `minimum`, `surcharge_per_tonne` | Its price, its minimum charge, and the extra for contamination |
| `usual_max_kg` | Optional. A heavier drop-off gets a warning about a trailer |

## What's proved
- A ticket's materials add up exactly to its arrival weight, less its departure weight and any trailers that were recorded.
- No ticket is closed on a stored empty weight that had expired, or been marked doubtful, when the truck left. A correction may keep the original's stored weight, but can't bring in an expired one. This goes by the computer's clock.
- A truck that leaves lighter than its stored weight by more than the tolerance can't be closed until a trailer explains that, or the stored weight is replaced or marked doubtful.
- Closed tickets are numbered without gaps, and are never changed or removed. A ticket is void just when a later one replaces it, and only one can.
- Each material is charged once, at its rate or its minimum, whichever is more. The surcharge is on its contaminated weight alone.
- A bay's tonnage is the sum of what that day's tickets have for it, leaving out the void ones.
- A change to one open ticket leaves the others as they were, and no vehicle has two open visits.
- A change is written and synced before it's made, and one that fails isn't made.

## What's only tested
The screens and keys, including which truck and line a key acts on. How the weight is divided among a load's drop-offs, adding the charges into a total, and the printed text. Reading the journal back after a kill, a power cut or damage, and turning away a second desk. With a year of 300 tickets a day, it starts in about a second and takes about 100 MB, and both grow with the journal.

Each ticket in the journal is checked again for the sum of its weights and for expiry whenever the program starts. Weights are typed, so the desk can't know that one really came from the scale.
