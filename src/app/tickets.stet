// Closing a ticket, and then finding, correcting or switching it.
part of app

pub fn App.close(edit self, draft: Draft, verdict: Verdict) {
  @attempt((edit app) => app.close_ticket(draft, verdict))
}

fn App.close_ticket(edit self, draft: Draft, verdict: Verdict) {
  require draft.corrects is none

  // What's saved is this ticket with the operator's verdict, and only saving it can then fail.
  claim before App.commit(_, saved) {
    (old self).desk.closing(draft, verdict, (old self).settings, (old self).now) returns closing
      and saved == :close(closing)
  }

  claim if succeeds { App.commit returned _ }
  claim if fails { Desk.closing failed _ or App.commit failed _ }
  claim if succeeds { @draft() is none }

  closing = @desk.closing(draft, verdict, @settings, @now)
  @commit(:close(closing))
  @leave_ticket()
  @print_ticket(closing.ticket)
  if closing.doubts_weight_for_trailer() { @add_to_notice(messages.doubted_for_trailer) }
}

fn App.find_tickets(edit self, search: Str) {
  (@search, @listed) = (search, 0)
  @dismiss()
}

// The newest comes first.
pub fn App.listed_tickets(self) -> List<TicketNumber> {
  day = @day()
  if @search.is_empty() {
    @desk.ledger.newest_where(closed => closed.left.date == day)
  } else {
    @desk.ledger.matching(@search)
  }
}

// If the list lacks this ticket, as a search for its original's number may, its day is shown.
fn App.select_closed(edit self, closed: Ticket) {
  if not @listed_tickets().has(closed.number) {
    @show_day(if closed.left.date == @now.date { none } else { closed.left.date })
  }

  @listed = @listed_tickets().find(closed.number) else panic("a ticket is listed on its own day")
}

// Goes to the ticket's open correction, and starts one if it has none.
pub fn App.correct(edit self, original: Ticket) {
  @attempt((edit app) => {
    open = app.desk.open_correction_of(original.number)
    id = open else app.desk.next_id
    if open is none {
      app.commit(:keep(Draft {
        id,
        visit: original.visit,
        corrects: original.number,
        chosen_way: original.way,
      }))
    }

    app.select_draft(id)
    app.screen = :scale
  })
}

fn App.close_correction(edit self, reason: Name) {
  claim if succeeds { @draft() is none }

  closing = @desk.correcting(@draft() else fail Refusal.not_open, reason, @settings, @now)
  @commit(:close(closing))
  @leave_ticket()
  @print_ticket(closing.ticket)
}

// Asks for Enter, if the ticket can be switched.
pub fn App.ask_to_switch(edit self, original: Ticket) {
  if @desk.switch_refusal(original.number, @now.date) is some(reason) {
    return @warn(reason.message())
  }

  @ask(:switch(original))
}

pub fn App.switch(edit self, original: TicketNumber) {
  @attempt((edit app) => app.switch_ticket(original))
}

fn App.switch_ticket(edit self, original: TicketNumber) {
  // What's saved is this ticket's switch, as one change, so it can't be left half made.
  claim before App.commit(_, saved) {
    saved is :switch(switched) and switched.replaces() == original
  }

  claim App.commit.calls.size <= 1
  claim if succeeds { App.commit returned _ }
  claim if fails { Desk.switching failed _ or App.commit failed _ }
  claim if succeeds { @draft() is none }

  replacement = @desk.switching(original, @now)
  @commit(:switch(replacement))
  @leave_ticket()
  @select_closed(replacement)
  @print_ticket(replacement)
}
