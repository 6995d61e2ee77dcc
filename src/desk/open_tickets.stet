// The tickets that are still open: visits, and corrections of closed tickets.
part of desk

pub type DraftId = Size

// An open ticket. It gets its number when it's closed. A correction starts as a copy of the
// ticket that it `corrects`, and that one stands until the correction is closed.
pub data Draft {
  id: DraftId,
  visit: Visit,
  corrects: TicketNumber? = none,
  // It's none in a ticket that was opened before the desk asked, so read it by `way`.
  chosen_way: Way? = none,
}

pub fn Draft.way(self) -> Way {
  @chosen_way else (if @corrects is none { :cash } else { :not_recorded })
}

pub data Quote { charges: List<Charge>, total: Money }

// What the ticket would cost if it were closed now. Closing a correction may also put a charge back
// in its original's bay, which changes no amount.
pub fn Draft.quote(self) -> Quote {
  charges = pricing.charges_for(@visit.load)
  Quote { total: pricing.total(charges), charges }
}

pub fn Draft.title(self) -> Text {
  original = @corrects else return @visit.vehicle
  "Correcting {serial.label(original)}, {@visit.vehicle}"
}

pub fn Desk.open_ticket_for(self, vehicle: Str) -> DraftId? {
  // A vehicle number leads to that truck's own visit, and never to a correction of an earlier one.
  claim if result is some(id) {
    @drafts.get(id) is some(draft) and draft.corrects is none and draft.visit.vehicle == vehicle
  } else {
    every _, draft in @drafts { draft.corrects is not none or draft.visit.vehicle != vehicle }
  }

  for id, draft in @drafts {
    if draft.corrects is none and draft.visit.vehicle == vehicle { return id }
  }

  none
}

pub fn Desk.open_correction_of(self, original: TicketNumber) -> DraftId? {
  for id, draft in @drafts {
    if draft.corrects == original { return id }
  }

  none
}

// Whether these are two visits of one truck, or two corrections of one ticket.
fn are_rivals(one: Draft, other: Draft) -> Bool {
  one.corrects == other.corrects
    and (one.corrects is not none or one.visit.vehicle == other.visit.vehicle)
}

// Returns why this ticket can't be opened, or take the place of the open one that has its id.
fn Desk.keep_refusal(self, draft: Draft) -> Refusal? {
  if draft.id != @next_id and not @drafts.has(draft.id) { return :not_open }
  if @drafts.get(draft.id) is some(open) and open.corrects != draft.corrects { return :not_as_open }
  if @drafts.any((id, other) => id != draft.id and are_rivals(draft, other)) {
    return :already_open(draft.visit.vehicle)
  }

  @ledger.correction_refusal(try draft.corrects)
}

spec fn is_about(change: Change, id: DraftId) -> Bool {
  match change {
    :keep(draft) => draft.id == id
    :discard(discarded) => discarded == id
    :close(closing) => closing.draft == id
    :switch(_) | :store(_) | :receive(_) => false
  }
}

// A ticket that's kept is open as it was given, and one that's discarded or closed no longer is.
spec fn changes_own_draft(now: Desk, change: Change) -> Bool {
  match change {
    :keep(draft) => now.drafts.get(draft.id) == draft
    :discard(id) => not now.drafts.has(id)
    :close(closing) => not now.drafts.has(closing.draft)
    :switch(_) | :store(_) | :receive(_) => true
  }
}

// What's entered for one truck never changes another's ticket.
spec fn leaves_other_drafts(was: Desk, now: Desk, change: Change) -> Bool {
  every id: DraftId {
    is_about(change, id) or now.drafts.get(id) == was.drafts.get(id)
  }
}

// A correction can't turn into a second ticket for its load, nor a new visit void an old one.
spec fn keeps_what_drafts_correct(was: Desk, now: Desk) -> Bool {
  every id, earlier in was.drafts {
    if now.drafts.get(id) is some(draft) { draft.corrects == earlier.corrects }
  }
}
