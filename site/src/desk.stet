// The order that the clerk is working on, and what the search finds for it.
import json { Json }
import storage
import ./modules { AmpHours, Capacity, Model }
import ./near_misses
import ./ranking { Priority }
import ./search { search }
import ./sets { CapacitySpread, Order, ResistanceSpread, SetSize, Spreads }
import ./store

const usual_minimum_percent = 70

data Choices {
  model: Model,
  size: SetSize,
  spreads: Spreads,
  // A good Wren holds less than a worn Oryx, so each model keeps a minimum of its own.
  minimums: Map<Model, Capacity>,
  priority: Priority,
}

Choices is Json

const usual_choices = Choices {
  model: :kestrel,
  size: 12,
  spreads: Spreads { capacity: 1.2, resistance: 0.12 },
  minimums: Map(),
  priority: :tightest,
}

// Each tab has its own. If a choice can't be stored, the slot still has it until the next reload.
live kept = storage.slot("order", usual_choices, area: :session, shows_notice: false)
live choices = @kept.value

pub live priority = @choices.priority
pub live order = order_for(@choices.model)
pub live pool = store.stock.pool(@order)
pub live plan = search(@pool, @priority)
pub live misses = near_misses.find(@plan)

fn order_for(wanted: Model) -> Order {
  usual = AmpHours.units(wanted.rated.units * usual_minimum_percent / 100)
  Order {
    model: wanted,
    size: @choices.size,
    minimum: @choices.minimums.get(wanted) else usual,
    spreads: @choices.spreads,
  }
}

// How many sets the clerk would see after choosing this model and this ranking.
pub fn set_count(wanted: Model, ranked_by: Priority) -> Int {
  if wanted == @choices.model and ranked_by == @priority { return @plan.sets.size }
  search(store.stock.pool(order_for(wanted)), ranked_by).sets.size
}

pub fn choose_model(chosen: Model) { choose(it => it.model = chosen) }
pub fn choose_priority(chosen: Priority) { choose(it => it.priority = chosen) }
pub fn set_size(chosen: SetSize) { choose(it => it.size = chosen) }
pub fn set_minimum(chosen: Capacity) { choose(it => it.minimums[it.model] = chosen) }
pub fn set_capacity_spread(chosen: CapacitySpread) { choose(it => it.spreads.capacity = chosen) }

pub fn set_resistance_spread(chosen: ResistanceSpread) {
  choose(it => it.spreads.resistance = chosen)
}

fn choose(make_choice: pure fn(edit Choices)) { @kept.change(make_choice) }
