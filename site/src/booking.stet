// How a delivery joins the stock.
part of warehouse

// Searches slow down beyond this many unsold, undamaged modules of a model.
pub const most_of_a_model = 500

// A module that has been delivered, and has no record yet.
pub data Arrival {
  serial: Serial,
  model: Model,
  received: Date,
  shelf: Text,
  reading: Reading?,
  damage: Damage?,
}

// What the first delivery does with the made-up stock. `seen` are the sales that the clerk agreed
// to lose with it.
pub type MadeUpChoice = undecided | keep | remove(seen: List<Sale>)

pub type Refusal =
  | no_modules
  | repeated_serial
  | too_many(model: Model, count: Int)
  | undecided
  | not_the_first
  | set_is_held
  | unseen_sale

// A delivery has at least one module, so this is true just until the first has been booked.
pub fn Warehouse.is_made_up(self) -> Bool { @modules.all(module => module.booked_as is none) }

// The keys of the serials that a delivery can't use.
pub fn Warehouse.serials_in_use(self, choice: MadeUpChoice) -> Set<Text> {
  if choice is :remove(_) { Set() } else { Set.of(@modules.map(module => module.serial_key())) }
}

// Adds every arrival, or returns false and changes nothing.
pub fn Warehouse.book(edit self, arrivals: [Arrival], choice: MadeUpChoice) -> Bool {
  if @why_not_book(arrivals, choice) is not none { return false }
  records = @records_after(arrivals, choice)
  if choice is :remove(_) { @sales.clear() }
  @modules = records
  true
}

pub fn Warehouse.why_not_book(self, arrivals: [Arrival], choice: MadeUpChoice) -> Refusal? {
  if arrivals.is_empty() { return :no_modules }
  if choice is :remove(seen) {
    if not @is_made_up() { return :not_the_first }
    if not @holds.is_empty() { return :set_is_held }
    if @sales != seen { return :unseen_sale }
  }

  records = @records_after(arrivals, choice)
  if not has_no_repeated_serial(records) { return :repeated_serial }
  sold = if choice is :remove(_) { Map<Int, Text>() } else { @buyers() }
  for model in Model.all {
    count = records.count(it => it.model == model and it.damage is none and not sold.has(it.id))
    if count > most_of_a_model { return :too_many(model, count) }
  }

  if choice == :undecided and @is_made_up() { :undecided } else { none }
}

fn Warehouse.records_after(self, arrivals: [Arrival], choice: MadeUpChoice) -> List<Module> {
  kept = if choice is :remove(_) { List<Module>() } else { copy @modules }
  kept + List.filled_by(arrivals.size, position => arrivals[position].record(kept.size + position))
}

fn Arrival.record(self, id: Int) -> Module {
  Module {
    id,
    model: @model,
    received: @received,
    shelf: @shelf,
    reading: @reading,
    damage: @damage,
    booked_as: @serial,
  }
}
