// How a delivery joins the stock.
part of warehouse

// Searches slow down beyond this many unsold, undamaged modules of a model.
pub const most_of_a_model = 500

// A module that has been delivered, and has no record yet.
pub data Arrival {
  serial: Serial,
  model: Model,
  received: Date,
  shelf: Text,
  reading: Reading?,
  damage: Damage?,
}

// What the first delivery does with the made-up stock. `seen` are the sales that the clerk agreed
// to lose with it.
pub type MadeUpChoice = undecided | keep | remove(seen: List<Sale>)

pub type Refusal =
  | no_modules
  | repeated_serial
  | too_many(model: Model, count: Int)
  | undecided
  | not_the_first
  | set_is_held
  | unseen_sale

// A delivery has at least one module, so this is true just until the first has been booked.
pub fn Warehouse.is_made_up(self) -> Bool { @modules.all(module => module.is_made_up()) }

// The keys of the serials that a delivery can't use.
pub fn Warehouse.serials_in_use(self, choice: MadeUpChoice) -> Set<Text> {
  if choice is :remove(_) { Set() } else { Set.of(@modules.map(module => module.serial_key())) }
}

// Adds every arrival, or returns false and changes nothing.
pub fn Warehouse.book(edit self, arrivals: [Arrival], choice: MadeUpChoice) -> Bool {
  spec kept = if choice is :remove(_) { 0 } else { old @modules.size }
  claim result == old @can_book(arrivals, choice)
  claim result or identical(self, old self)

  // Each arrival gets a record that says just what it did, after those that were there.
  claim if result {
    @modules.size == kept + arrivals.size
      and (every id in 0..kept { @modules[id] == (old @modules)[id] })
      and every position, arrival in arrivals { arrival.is_recorded_as(@modules[kept + position]) }
  }

  claim @holds == old @holds and @next_number == old @next_number
  claim if result and choice is :remove(_) { @sales.is_empty() } else { @sales == old @sales }

  if @why_not_book(arrivals, choice) is not none { return false }
  records = @records_after(arrivals, choice)
  if choice is :remove(_) { @sales.clear() }
  @modules = records
  true
}

spec fn Arrival.is_recorded_as(self, record: Module) -> Bool {
  record.booked_as == @serial
    and record.model == @model
    and record.received == @received
    and record.shelf == @shelf
    and record.reading == @reading
    and record.damage == @damage
}

spec fn Warehouse.can_book(self, arrivals: [Arrival], choice: MadeUpChoice) -> Bool {
  is_choice_allowed = match choice {
    :undecided => not @is_made_up()
    :keep => true
    :remove(seen) => @is_made_up() and @holds.is_empty() and @sales == seen
  }

  kept = if choice is :remove(_) { 0 } else { @modules.size }
  is_choice_allowed
    and not arrivals.is_empty()
    and (every later, arrival in arrivals {
      (every earlier in 0..later {
        arrivals[earlier].serial.lower_ascii() != arrival.serial.lower_ascii()
      }) and every id in 0..kept { @modules[id].serial_key() != arrival.serial.lower_ascii() }
    })
    and every model: Model {
      staying = if choice is :remove(_) { 0 } else { @unsold_and_undamaged(model) }
      staying + arrivals.count(it => it.model == model and it.damage is none) <= 500
    }
}

spec fn Warehouse.unsold_and_undamaged(self, model: Model) -> Int {
  @modules.count(it => it.model == model and it.damage is none and not @is_sold(it.id))
}

pub fn Warehouse.why_not_book(self, arrivals: [Arrival], choice: MadeUpChoice) -> Refusal? {
  claim (result is none) == @can_book(arrivals, choice)

  if arrivals.is_empty() { return :no_modules }
  if choice is :remove(seen) {
    if not @is_made_up() { return :not_the_first }
    if not @holds.is_empty() { return :set_is_held }
    if @sales != seen { return :unseen_sale }
  }

  if not has_no_repeated_serial(@records_after(arrivals, choice)) { return :repeated_serial }
  for model in Model.all {
    kept = if choice is :remove(_) { 0 } else { @count_toward_limit(model) }
    count = kept + arrivals.count(it => it.model == model and it.damage is none)
    if count > most_of_a_model { return :too_many(model, count) }
  }

  if choice == :undecided and @is_made_up() { :undecided } else { none }
}

fn Warehouse.count_toward_limit(self, model: Model) -> Int {
  claim result == @unsold_and_undamaged(model)

  sold = @buyers()
  @modules.count(it => it.model == model and it.damage is none and not sold.has(it.id))
}

fn Warehouse.records_after(self, arrivals: [Arrival], choice: MadeUpChoice) -> List<Module> {
  kept = if choice is :remove(_) { List<Module>() } else { copy @modules }
  kept + List.filled_by(arrivals.size, position => arrivals[position].record(kept.size + position))
}

fn Arrival.record(self, id: Int) -> Module {
  Module {
    id,
    model: @model,
    received: @received,
    shelf: @shelf,
    reading: @reading,
    damage: @damage,
    booked_as: @serial,
  }
}
