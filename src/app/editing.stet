// Choosing, opening, changing and discarding the open tickets on the Scale screen.
part of app

pub fn App.draft(self) -> Draft? {
  position = try @truck
  if position < @desk.drafts.size { @desk.drafts.value_at(position) } else { none }
}

pub fn App.selected_leg(self) -> Size? { Size.of(@row - 1) }

// Selects an open ticket, at its latest weight.
pub fn App.select_truck(edit self, position: Size) {
  @truck = position
  @row = if @draft() is some(draft) { draft.visit.load.legs.size } else { 0 }
}

fn App.select_draft(edit self, id: desk.DraftId) {
  claim @draft()?.id == id

  @select_truck(@desk.drafts.position(id) else panic("the ticket is open"))
}

// No other truck is selected in its place, since a key too many would land on that one.
fn App.leave_ticket(edit self) {
  @truck = none
  @dismiss()
}

// The vehicles that the typed number may mean. The first is exactly what was typed, so that Enter
// never picks a different truck by itself. The others have open tickets.
pub fn App.vehicle_choices(self) -> List<Vehicle> {
  typed = identifier.parse(@typed) else return []
  on_site =
    @desk.drafts.values().filter(draft => draft.corrects is none).map(draft => draft.visit.vehicle)
  similar = on_site.filter(open => open != typed and open.contains(typed))
  [typed] + similar
}

fn App.go_to_vehicle(edit self) {
  truck = @vehicle_choices().get(@suggestion) else fail Refusal.not_a_vehicle
  id = @desk.open_ticket_for(truck) else return @ask(:arrival(truck))
  @select_draft(id)
  @dismiss()
}

fn App.open_ticket(edit self, truck: Vehicle, arrival: Kg) {
  defaults = @desk.defaults(truck, @settings)
  id = @desk.next_id
  visit = Visit(truck, defaults.customer, @now, arrival)
  @commit(:keep(Draft { id, visit, chosen_way: defaults.way }))
  @select_draft(id)
  @ask(:customer, visit.customer)
}

// Asks what the truck will tip last, if it may then leave without being weighed.
pub fn App.use_stored_weight(edit self, truck: Vehicle) {
  @attempt(
    (edit app) => app.ask(:material(:last_leg(app.desk.usable_empty_weight(truck, app.now))))
  )
}

pub fn App.ask_for_trailer(edit self, leg: Size) {
  @ask(:trailer)
  @trailer_leg = leg
}

// The materials that can be chosen. In a correction, its original's keep the bays that they had.
pub fn App.material_choices(self) -> List<Material> {
  original = @desk.ledger.get(@draft()?.corrects) else return @settings.materials
  @settings.materials.map(material => pricing.in_original_bay(material, original.charges))
}

// With no material, the truck only dropped a trailer.
pub fn App.choose_material(edit self, purpose: Purpose, material: Material?) {
  match (purpose, material) {
    (:new_leg, _) => @ask(:reading(material.map(chosen => Tip { material: chosen })))
    (:last_leg(stored), some(chosen)) => @make_edit(:finish_on_stored(chosen, stored))
    (:last_leg(_), none) => @warn(Refusal.trailer_needs_scale.message())
    (:change(leg), some(chosen)) => @make_edit(:set_material(leg, chosen))
    (:change(leg), none) => @make_edit(:set_trailer_only(leg))
  }
}

fn App.reweigh(edit self, kg: Kg) {
  @change_visit(if @selected_leg() is some(leg) { :set_reading(leg, kg) } else { :set_arrival(kg) })
}

// The reading can't be taken again, so it's shown in case the key was a slip.
pub fn App.remove_leg(edit self, leg: Size, reading: Kg) {
  @attempt((edit app) => {
    app.change_visit(:remove_leg(leg))
    app.tell(messages.removed(reading))
  })
}

pub fn App.make_edit(edit self, change: Edit) { @attempt((edit app) => app.change_visit(change)) }

fn App.change_visit(edit self, change: Edit) {
  // What's saved is the selected ticket with this one edit.
  claim before App.commit(_, saved) {
    (old self).draft() is some(selected)
      and saved is :keep(kept)
      and kept.id == selected.id
      and selected.visit.edited(change) returns edited
      and kept.visit == edited
      and kept.way() == selected.way()
  }

  // An edit that's accepted, and changes anything, is saved.
  claim if succeeds
      and (old self).draft() is some(selected)
      and selected.visit.edited(change) returns edited
      and edited != selected.visit {
    App.commit returned _
  }

  draft = @draft() else fail Refusal.not_open
  visit = draft.visit.edited(change)
  if visit != draft.visit { @commit(:keep(Draft { ..draft, visit })) }
  if visit.load.legs.size != draft.visit.load.legs.size { @row = visit.load.legs.size }
  @dismiss()
}

fn App.change_vehicle(edit self, truck: Vehicle) {
  // What's saved is the selected ticket under this number, with all that follows from that.
  claim before App.commit(_, saved) {
    (old self).draft() is some(selected)
      and (old self).desk.renumbered(selected, truck, (old self).settings) returns renumbered
      and saved == :keep(renumbered)
  }

  // Another number that's accepted is saved.
  claim if succeeds and (old self).draft()?.visit.vehicle != truck { App.commit returned _ }

  draft = @draft() else fail Refusal.not_open
  if truck != draft.visit.vehicle {
    changed = @desk.renumbered(draft, truck, @settings)
    @commit(:keep(changed))
    @tell(messages.renumbered(draft, changed))
  }

  @dismiss()
}

pub fn App.choose_way(edit self, way: Way) { @attempt((edit app) => app.change_way(way)) }

fn App.change_way(edit self, way: Way) {
  // What's saved is the selected ticket with this way of paying.
  claim before App.commit(_, saved) {
    (old self).draft() is some(selected) and saved == :keep(Draft { ..selected, chosen_way: way })
  }

  draft = @draft() else fail Refusal.not_open
  changed = Draft { ..draft, chosen_way: way }
  @desk.check_way(changed, @settings)
  if way != draft.way() { @commit(:keep(changed)) }
  @dismiss()
}

pub fn App.discard(edit self, draft: Draft) { @attempt((edit app) => app.discard_ticket(draft)) }

fn App.discard_ticket(edit self, draft: Draft) {
  claim if succeeds { @draft() is none }

  @commit(:discard(draft.id))
  @leave_ticket()
  @tell(messages.discarded(draft))
}
