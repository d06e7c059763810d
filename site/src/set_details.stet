import extra/data_table
import ./group_parts { SpreadGauges }
import ./pick_list { picks }
import ./sets { MatchedSet }
import ./store

// A set's spreads, and a table of its modules.
pub view SetDetails(set: MatchedSet) {
  // The whole set goes on one page.
  var query = data_table.Query { page_size: set.members.size }

  live columns = [
    data_table.column("serial", "Module"),
    data_table.column("shelf", "Shelf"),
    data_table.column("capacity", "Ah"),
    data_table.column("resistance", "mΩ"),
    data_table.column("received", "Received"),
  ]
  live rows = picks(set, store.stock.modules)
  live table =
    data_table.table(@rows, row => row.serial, @columns, @query, on.query: @query = value)

  <SpreadGauges set={set}/>
  <data_table.Table table={@table} label="Modules in the set" cards={false} class="picks"/>
}
