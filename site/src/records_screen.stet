// Every module's test record, in one table.
import fields
import time { Date }
import extra/data_table { DataTable, column }
import ./delivery_dialog { DeliveryDialog }
import ./modules { Capacity, Module, Resistance }
import ./record_dialog { RecordDialog }
import ./store

table Status | label: Str  | tone: Literal {
  available  | "Available" | "success"
  held       | "Held"      | "hue-1"
  sold       | "Sold"      | "muted"
  untested   | "Untested"  | "warning"
  damaged    | "Damaged"   | "danger"
}

data Row {
  id: Int,
  serial: Text,
  model: Text,
  status: Status,
  note: Text,
  capacity: Capacity?,
  resistance: Resistance?,
  shelf: Text,
  received: Date,
}

Row is fields.Fields

fn row_for(module: Module) -> Row {
  (status, note) = status_and_note(module)
  Row {
    id: module.id,
    serial: module.serial(),
    model: module.model.label,
    status,
    note,
    capacity: module.reading?.capacity,
    resistance: module.reading?.resistance,
    shelf: module.shelf,
    received: module.received,
  }
}

fn status_and_note(module: Module) -> (Status, Text) {
  if module.damage is some(damage) { return (:damaged, damage.label) }
  if module.reading is none { return (:untested, "") }
  if store.buyers.get(module.id) is some(customer) { return (:sold, customer) }
  if store.stock.hold_of(module.id) is some(hold) { return (:held, hold.customer) }
  (:available, "")
}

pub view RecordsScreen() {
  // This is a copy, since a real module may take its id once the made-up stock is removed.
  var editing: Module? = none
  var is_booking = false

  live columns = [
    column("serial", "Module"),
    column("model", "Model", filter: true),
    column("status", "Status", options: status_options(), width: 260, also_shows: ["note"]),
    column("capacity", "Capacity, Ah"),
    column("resistance", "Resistance, mΩ"),
    column("shelf", "Shelf"),
    column("received", "Received"),
    data_table.actions_column("Edit", width: 80),
  ]
  live rows = store.stock.modules.map(module => row_for(module))
  live table = data_table.table(@rows, row => "{row.id}", @columns)

  <section class="card stack" aria-label="Test records">
    <DataTable table={@table} label="Modules">
      view buttons() {
        <button class="primary" on.click={@is_booking = true}>"Book a delivery…"</button>
      }
      view cell(row, field) {
        match field {
          "status" => <span>
            <span class="badge {row.status.tone}">{row.status.label}</span>" {row.note}"
          </span>
          "actions" => if row.status != :sold {
            <button
              class="small ghost"
              aria-label="Edit {row.serial}"
              on.click={@editing = store.stock.modules.get(row.id)}
            >
              "Edit"
            </button>
          }
          else => "{@table.cell_text(row, field)}"
        }
      }
    </DataTable>
    if @editing is some(module) {
      <RecordDialog key={module.id} module={module} on.close={@editing = none}/>
    }
    if @is_booking { <DeliveryDialog on.close={@is_booking = false}/> }
  </section>
}

fn status_options() -> List<data_table.FilterOption> {
  Status.all.map(status => data_table.FilterOption { value: status.name, label: status.label })
}
