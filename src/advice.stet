// What the form notices about an open ticket, in words for the operator.
import time { Date }
import ./desk { Desk, Draft }
import ./empty_weight { EmptyWeight }
import ./site { Site }
import ./weighings { Weighings }

pub fn standing(from: Desk, stored: EmptyWeight, today: Date) -> Text {
  match from.weight_refusal(stored, today) {
    none => "good through {stored.good_through}"
    some(:empty_weight_expired(last_day)) => "EXPIRED after {last_day}"
    some(_) => "DOUBTFUL"
  }
}

// Signs of a dropped trailer or a wrong stored weight. Being heavier than empty isn't one until the
// truck leaves.
pub fn warnings(from: Desk, draft: Draft, settings: Site) -> List<Text> {
  load = draft.visit.load
  var found = List<Text>()
  match from.comparison(draft, settings) {
    some(:trailer_missing(kg)) if not load.legs.is_empty() =>
      found.push("{kg.with_commas()} kg lighter than when empty. Was a trailer dropped?")
    some(:trailer_missing(kg) | :lighter(kg)) =>
      found.push("{kg.with_commas()} kg lighter than when empty, so the stored weight is doubtful.")
    some(:agrees | :heavier(_)) | none => {}
  }

  for drop_off in load.drop_offs() {
    if drop_off.material.usual_max_kg is some(usual) and drop_off.kg > usual {
      found.push(
        "{drop_off.kg.with_commas()} kg is a lot of {drop_off.material.name}. Was a trailer dropped?"
      )
    }
  }

  found
}

// The latest drop-off that's heavy enough to be hiding a trailer of this weight.
pub fn likely_trailer_leg(load: Weighings, missing: Int) -> Size? {
  for at in reverse 0..load.legs.size {
    if load.drop_off_at(at) is some(drop_off) and drop_off.kg > missing { return at }
  }

  none
}
