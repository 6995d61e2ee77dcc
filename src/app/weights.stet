// Storing a truck's empty weight, or doubting it, without a ticket.
part of app

pub fn App.stored_vehicles(self) -> List<Text> { @desk.empty_weights.keys().sorted() }

fn App.store_empty_weight(edit self, truck: Vehicle, kg: Kg) {
  // Whatever was stored before, this reading is saved as trusted, and only saving it can fail.
  claim before App.commit(_, saved) {
    saved is :store(fresh) and fresh.vehicle == truck and fresh.kg == kg and not fresh.is_doubtful
  }

  claim if succeeds { App.commit returned _ }
  claim if fails { kg == 0 or App.commit failed _ }

  @commit(:store(EmptyWeight(truck, kg, @now.date, @settings.empty_weight_days)))
  @stored_row = @stored_vehicles().find(truck) else panic("it has just been stored")
  @dismiss()
}

pub fn App.doubt(edit self, stored: EmptyWeight) {
  @attempt((edit app) => app.commit(:store(EmptyWeight { ..stored, is_doubtful: true })))
}
