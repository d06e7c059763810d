// What a delivery would add, or why it can't be booked.
import extra/data_table { column }
import ./delivery { Delivery, Fault }
import ./modules { Model }
import ./warehouse { Arrival, Refusal, most_of_a_model }

pub view DeliveryPreview(found: Delivery, refusal: Refusal?) {
  <section class="stack" aria-label="Preview">
    if not found.faults.is_empty() {
      <Faults faults={found.faults}/>
      if not found.arrivals.is_empty() { <h3>"The other rows"</h3> }
    }
    if not found.arrivals.is_empty() { <Counts arrivals={found.arrivals}/> }
    if not found.ignored.is_empty() {
      <p class="alert ignored" role="status">{name_ignored(found.ignored)}</p>
    }
    if found.is_damage_left_out {
      <p class="alert warning" role="status">
        "There's no Damage column, so every module will be booked as undamaged."
      </p>
    }
    if refusal is some(why) {
      <p class="alert refusal" class.danger={why != :undecided} role="status">{explain(why)}</p>
    }
  </section>
}

view Counts(arrivals: List<Arrival>) {
  <dl class="counts">
    for model in Model.all {
      <div><dt>{model.label}</dt><dd>{arrivals.count(it => it.model == model)}</dd></div>
    }
    <div><dt>"Untested"</dt><dd>{arrivals.count(it => it.reading is none)}</dd></div>
    <div><dt>"Damaged"</dt><dd>{arrivals.count(it => it.damage is not none)}</dd></div>
  </dl>
}

view Faults(faults: List<Fault>) {
  live columns = [
    column("line", "Line"),
    column("column", "Column", cell_class: "card-top"),
    column("advice", "What's wrong", sortable: false, cell_class: "wrap"),
  ]
  live table = data_table.table(faults, fault => "{fault.line} {fault.column}", @columns)

  <p class="alert danger refusal" role="status">
    "Nothing can be booked until {faults.size.with_noun("fault is", "faults are")} put right."
  </p>
  <data_table.Table table={@table} label="Faults" class="faults">
    view cell(fault, field) {
      match field {
        "line" => <span><span class="narrow-only">"Line "</span>"{fault.line}"</span>
        else => "{@table.cell_text(fault, field)}"
      }
    }
  </data_table.Table>
  if @table.page_count > 1 {
    <data_table.Footer table={@table} label="Pages of faults"/>
  }
}

fn name_ignored(headings: [Text]) -> Text {
  names = headings.map(heading => "“{heading}”").join(", ")
  if headings.size == 1 {
    "The column {names} is ignored."
  } else {
    "The columns {names} are ignored."
  }
}

fn explain(refusal: Refusal) -> Text {
  match refusal {
    :no_modules => "This delivery has no modules."
    :repeated_serial => "Each module needs its own serial."
    :too_many(model, count) => "This would leave {count} unsold, undamaged {model.label} modules. The limit is {most_of_a_model} of a model, since searches slow down beyond that."
    :undecided => "Choose whether to keep or remove the made-up stock."
    :set_is_held =>
      "The made-up stock can't be removed while a set is held. Sell or release each held set first."
    :not_the_first | :unseen_sale => "The stock has just been changed elsewhere."
  }
}
