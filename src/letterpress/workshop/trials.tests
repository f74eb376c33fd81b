// A trial sets the library's quote for some changes beside the model workshop, for the checks.
import ../changes { Change }
import ../orders { Order, Plate }
import ../quotes { Quote, quote }
import ../runs { Run }
import ./model { Delivery, Workshop, image, layout_under, plates_on_hand, wanted_design }

pub data Trial {
  workshop: Workshop,
  changes: List<Change>,
  wanted: Order,    // the model's reading of the changes
  approved: Quote,  // for no changes
  quoted: Quote,
}

pub fn Trial.new(workshop: Workshop, changes: [Change]) -> Trial {
  order = workshop.order
  Trial {
    workshop,
    changes,
    wanted: wanted_design(order, changes),
    approved: quote(order, []),
    quoted: quote(order, changes),
  }
}

pub fn Trial.carry_out(self, plates: [Plate], runs: [Run]) -> Delivery {
  @workshop.carry_out(@wanted, @quoted.revised.work.stacks, plates, runs)
}

pub fn Trial.is_finished_by(self, delivery: Delivery) -> Bool {
  @quoted.cards.all((name, card) => card.usable + (delivery.made.get(name) else 0) >= card.ordered)
}

// Sticks to the approved runs, without the passes that would print nothing, and makes any plates
// that they lack.
pub fn Trial.keep_approved_runs(self) -> Delivery {
  order = @workshop.order
  var runs = @approved.plan.runs, plates = List<Plate>()
  for edit run in runs {
    layout = layout_under(order, run)
    run.inks.retain(ink => not image(@wanted, layout, ink).is_empty())
    for ink in run.inks {
      if not plates_on_hand(order).has(image(@wanted, layout, ink)) {
        plates.push_unique(Plate { layout, ink })
      }
    }
  }

  @carry_out(plates, runs)
}
