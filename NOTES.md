# Notes

## Open questions
SPEC.md is a short brief, so these were decided here. The owner may want them otherwise.

1. **May a correction keep a stored empty weight that has expired since the truck left?** It may. The weight was good on the day of the visit, and the truck can't be weighed again. Any other stored weight has to be good on the day that the ticket is closed.
2. **Is the minimum charge for each ticket or each material?** For each material on a ticket, after adding up all the times that it was tipped.
3. **How is contamination charged?** By the tonne, on the contaminated drop-offs alone, on top of any minimum charge.
4. **Which day does a load count for?** The local day on which its ticket was closed. A correction counts for the original's day, so that day's tonnage changes.
5. **May a doubtful stored empty weight close a ticket?** It may not, until the truck is weighed empty again.

## Rules that must always hold
1. The materials on my ticket add up exactly to what I weighed on arrival, less what I weighed on leaving, less any trailer that I dropped. I never pay for the trailer.
2. An expired stored empty weight never closes my ticket.
3. A correction never changes or removes the original ticket. It voids it and replaces it, once.
4. I pay each material's rate or its minimum charge, whichever is more, and a surcharge only on what was contaminated.
5. The day's tonnage counts each load once: in its bay, and never from a void ticket.
6. A weight that I enter for one truck never changes another truck's ticket.
7. Whatever the desk has accepted is still there after a crash or a power cut.
