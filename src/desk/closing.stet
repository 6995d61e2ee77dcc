// Closing an open ticket, which is either a visit or a correction.
part of desk

pub data Closing {
  draft: DraftId,
  ticket: Ticket,
  // The truck's stored weight from now on, if its departure has changed that.
  empty_weight: EmptyWeight? = none,
  // What site.json calls the ticket's account, so that it can still be listed once it's removed.
  account_name: Name? = none,
}

// Whether the truck has left a trailer, and this marks its stored weight as doubtful.
pub fn Closing.doubts_weight_for_trailer(self) -> Bool {
  @empty_weight?.is_doubtful == true and @ticket.visit.load.trailer_kg() > 0
}

// Whether this closes the draft as it now stands: with its visit, its original if it has one and
// its way of paying, not as a switch, and changing no stored weight that the visit says nothing
// about.
fn Closing.matches(self, draft: Draft) -> Bool {
  if @ticket.visit != draft.visit or @ticket.replaces() != draft.corrects { return false }
  if @ticket.is_switch() { return false }

  // An old journal's tickets were opened and closed with no way of paying.
  is_old = draft.chosen_way is none and @ticket.way is :not_recorded
  if @ticket.way != draft.way() and not is_old { return false }

  // Only a truck that's leaving now, and was weighed out, says anything about its own empty weight.
  stored = @empty_weight else return true
  stored.vehicle == draft.visit.vehicle and draft.visit.stored is none and draft.corrects is none
}

// Returns the change that closes this ticket now, or fails with the reason that it can't be closed.
pub fn Desk.closing(
  self,
  draft: Draft,
  verdict: Verdict,
  settings: Site,
  now: LocalTime,
) -> Closing {
  spec load = draft.visit.load
  spec known = @empty_weights.get(draft.visit.vehicle)
  spec is_too_light = @comparison(draft, settings) is some(:lighter(_) | :trailer_missing(_))

  // The ticket is for this visit, at its own prices, and is dated now.
  claim if succeeds {
    result.draft == draft.id
      and result.ticket.visit == draft.visit
      and result.ticket.way == draft.way()
      and result.ticket.charges == pricing.charges_for(load)
      and result.ticket.left == now
  }

  // It closes just when nothing is wrong, and the desk then accepts it. So a stored weight has to
  // be good today, and a truck that's too light can't leave with its stored weight standing.
  claim succeeds
    == (may_use(self, draft.way(), draft.corrects, settings)
      and @overrun(draft, settings) is none
      and if draft.visit.stored is some(used) {
        verdict is :stands and is_good_on(self, used, now)
      } else {
        not load.legs.is_empty() and match verdict {
          :stands => not is_too_light
          :replace => load.trailer_kg() == 0
          :doubt => known is not none
        }
      })

  claim if succeeds and draft.corrects is none and @drafts.get(draft.id) == draft {
    @refusal(:close(result)) is none
  }

  // The stored weight changes as the operator said, or is doubted because its trailer is gone.
  // Doubting one doesn't give it more days.
  claim if succeeds {
    match verdict {
      :stands => if known is some(was)
          and load.trailer_kg() > 0
          and (was.kg - load.departure()).abs() > settings.tolerance_kg {
        result.empty_weight == EmptyWeight { ..was, is_doubtful: true }
      } else {
        result.empty_weight is none
      }
      :replace => result.empty_weight is some(fresh)
        and fresh.kg == load.departure()
        and not fresh.is_doubtful
        and is_weighed_on(fresh, now.date, settings.empty_weight_days)
      :doubt => known is some(was)
        and result.empty_weight == EmptyWeight { ..was, is_doubtful: true }
    }
  }

  visit = draft.visit
  ticket = Ticket(@ledger.next_number(), visit, draft.way(), now)
  @check_way(draft, settings)
  if @overrun(draft, settings) is some(over) {
    fail Refusal.over_limit(over.code, settings.balance(over.balance), settings.amount(over.limit))
  }

  @check_stored_weight(visit, now)
  empty_weight = @weight_after_leaving(draft, verdict, settings, now.date)
  Closing { draft: draft.id, ticket, empty_weight, account_name: name_for(draft.way(), settings) }
}

// Returns the one change that both voids the original and replaces it.
pub fn Desk.correcting(
  self,
  draft: Draft,
  reason: Name,
  settings: Site,
  now: LocalTime,
) -> Closing {
  spec voided = if draft.corrects is some(named) { @ledger.tickets.get(named - 1) } else { none }

  claim if succeeds {
    result.draft == draft.id
      and result.ticket.visit == draft.visit
      and result.ticket.way == draft.way()
      and voided is some(was)
      and result.ticket.charges == pricing.corrected_charges(draft.visit.load, was.charges)
      and result.empty_weight is none
  }

  // The replacement voids the original, counts for its day, and says when and why it was made.
  claim if succeeds {
    voided is some(was)
      and result.ticket.left == was.left
      and result.ticket.correction == Correction { original: was.number, reason, at: now }
  }

  // It may keep the stored weight that closed the original. Any other has to be good today.
  claim if succeeds and draft.visit.stored is some(used) {
    used == voided?.visit.stored or is_good_on(self, used, now)
  }

  claim if succeeds { may_use(self, draft.way(), draft.corrects, settings) }

  // A correction that changes something does close, unless the clock has been set back since.
  claim if voided is some(was) and was.left.date <= now.date {
    succeeds
      == ((draft.visit != was.visit or draft.way() != was.way)
        and may_use(self, draft.way(), draft.corrects, settings)
        and if draft.visit.stored is some(used) {
          used == was.visit.stored or is_good_on(self, used, now)
        } else {
          true
        })
  }

  claim if succeeds
      and @drafts.get(draft.id) == draft
      and draft.visit.arrived == voided?.visit.arrived {
    @refusal(:close(result)) is none
  }

  number = draft.corrects else fail Refusal.nothing_corrected
  original = @ledger.get(number) else fail Refusal.no_such_ticket(number)
  @check_way(draft, settings)
  if draft.visit.stored != original.visit.stored { @check_stored_weight(draft.visit, now) }
  Closing {
    draft: draft.id,
    ticket: original.corrected(@ledger.next_number(), draft.visit, draft.way(), reason, now),
    account_name: name_for(draft.way(), settings),
  }
}
