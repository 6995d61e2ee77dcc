// The one way in which the operator's actions change the desk, and the rules that they have to
// meet.
part of app

// Every change that the operator makes comes through here, so these rules cover later actions too.
fn App.commit(edit self, change: Change) {
  proved require if change is :keep(kept) { leaves_old_truck_behind(self, kept) }
  proved require if change is :close(closing) { is_fit_to_close(self, closing.ticket) }
  proved require if desk.weight_set_by(change) is some(stored) { is_fit_to_store(self, stored) }
  proved require if change is :close(closing) { answers_for_light_truck(self, closing) }
  proved require if change is :close(closing) { answers_for_trailer(self, closing) }
  proved require if change is :close(closing) { is_fit_to_charge(self, closing.ticket) }
  proved require if change is :close(closing) { stays_in_its_bays(self, closing.ticket) }
  proved require if change is :receive(receipt) { receipt.at == @now }
  proved require if change is :switch(replacement) { replacement.closed_at() == @now }
  claim if succeeds { Journal.commit(change: change, at: old @now) returned _ }

  @journal.commit(edit @desk, change, @now)
}

// A visit that becomes another truck's keeps no customer or way of paying that came with its old
// number, unless the new one has it too.
spec fn leaves_old_truck_behind(app: App, kept: Draft) -> Bool {
  was = app.desk.drafts.get(kept.id) else return true
  if was.corrects is not none or was.visit.vehicle == kept.visit.vehicle { return true }

  wrong = app.desk.defaults(was.visit.vehicle, app.settings)
  right = app.desk.defaults(kept.visit.vehicle, app.settings)
  (kept.visit.customer != wrong.customer or kept.visit.customer == right.customer)
    and (kept.way() != wrong.way or kept.way() == right.way)
}

// A ticket is priced from its own readings and dated now. It ends on a stored weight only if that's
// good today, or if it closed the ticket that this one replaces.
spec fn is_fit_to_close(app: App, closed: Ticket) -> Bool {
  original = if closed.replaces() is some(number) {
    app.desk.ledger.tickets.get(number - 1)
  } else {
    none
  }

  charges = if original is some(was) {
    pricing.corrected_charges(closed.visit.load, was.charges)
  } else {
    pricing.charges_for(closed.visit.load)
  }

  closed.charges == charges
    and (closed.correction?.at else closed.left) == app.now
    and if closed.visit.stored is some(used) {
      used == original?.visit.stored or desk.is_good_on(app.desk, used, app.now)
    } else {
      true
    }
}

// A stored weight gets more days only from today's weighing, and then as many as the site allows.
spec fn is_fit_to_store(app: App, stored: EmptyWeight) -> Bool {
  stored.is_doubtful or is_weighed_on(stored, app.now.date, app.settings.empty_weight_days)
}

// A truck that leaves too light takes the desk's trust in its stored weight with it.
spec fn answers_for_light_truck(app: App, closing: Closing) -> Bool {
  visit = closing.ticket.visit
  draft = Draft { id: closing.draft, visit, corrects: closing.ticket.replaces() }
  if app.desk.comparison(draft, app.settings) is some(:lighter(_) | :trailer_missing(_)) {
    closing.empty_weight is some(stored)
      and (stored.is_doubtful or stored.kg == visit.load.departure())
  } else {
    true
  }
}

// Once a visit has left a trailer, its truck has no trusted weight but one that it left at.
spec fn answers_for_trailer(app: App, closing: Closing) -> Bool {
  visit = closing.ticket.visit
  if closing.ticket.correction is not none or visit.load.trailer_kg() == 0 { return true }

  stored = (closing.empty_weight else app.desk.empty_weights.get(visit.vehicle)) else return true
  stored.is_doubtful or (stored.kg - visit.load.departure()).abs() <= app.settings.tolerance_kg
}

// A ticket goes only on an account that can take it, and only a correction may pass a limit.
spec fn is_fit_to_charge(app: App, closed: Ticket) -> Bool {
  cents = pricing.cents_owed(closed.charges)
  desk.may_use(app.desk, closed.way, closed.replaces(), app.settings)
    and (closed.correction is not none
      or not desk.passes_limit(app.desk, closed.way, cents, app.settings))
}

// A correction moves none of its original's materials to another bay.
spec fn stays_in_its_bays(app: App, closed: Ticket) -> Bool {
  original = app.desk.ledger.get(closed.replaces()) else return true
  pricing.keeps_bays(original.charges, closed.charges)
}
