// The order that the clerk is working on, and what the search finds for it.
import ./modules { AmpHours, Capacity, Model }
import ./near_misses
import ./ranking { Priority }
import ./search { search }
import ./sets { CapacitySpread, Order, ResistanceSpread, SetSize, Spreads }
import ./store

const usual_minimum_percent = 70

var model = Model.kestrel
var size: SetSize = 12
var spreads = Spreads { capacity: 1.2, resistance: 0.12 }

// A good Wren holds less than a worn Oryx, so each model keeps a minimum of its own.
var minimums = Map<Model, Capacity>()

pub var priority = Priority.tightest

pub live order = order_for(@model)
pub live pool = store.stock.pool(@order)
pub live plan = search(@pool, @priority)
pub live misses = near_misses.find(@plan)

fn order_for(wanted: Model) -> Order {
  usual = AmpHours.units(wanted.rated.units * usual_minimum_percent / 100)
  Order { model: wanted, size: @size, minimum: @minimums.get(wanted) else usual, spreads: @spreads }
}

// How many sets the clerk would see after choosing this model and this ranking.
pub fn set_count(wanted: Model, ranked_by: Priority) -> Int {
  if wanted == @model and ranked_by == @priority { return @plan.sets.size }
  search(store.stock.pool(order_for(wanted)), ranked_by).sets.size
}

pub fn choose_model(chosen: Model) { @model = chosen }
pub fn choose_priority(chosen: Priority) { @priority = chosen }
pub fn set_size(chosen: SetSize) { @size = chosen }
pub fn set_minimum(chosen: Capacity) { @minimums[@model] = chosen }
pub fn set_capacity_spread(chosen: CapacitySpread) { @spreads.capacity = chosen }
pub fn set_resistance_spread(chosen: ResistanceSpread) { @spreads.resistance = chosen }
