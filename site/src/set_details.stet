import extra/data_table
import ./group_parts { SpreadGauges }
import ./pick_list { Pick }
import ./sets { MatchedSet }

// A set's spreads, and a table of its modules.
pub view SetDetails(set: MatchedSet, picks: List<Pick>) {
  // The whole set goes on one page.
  var query = data_table.Query { page_size: set.members.size }

  live columns = [
    data_table.column("serial", "Module"),
    data_table.column("shelf", "Shelf"),
    data_table.column("capacity", "Ah"),
    data_table.column("resistance", "mΩ"),
    data_table.column("received", "Received"),
  ]
  live table =
    data_table.table(picks, row => row.serial, @columns, @query, on.query: @query = value)

  <SpreadGauges set={set}/>
  <data_table.Table table={@table} label="Modules in the set" cards={false} class="picks"/>
}
