// A set's modules, in the order that someone would fetch them from the shelves.
import csv
import fields
import time { Date }
import extra/text_order
import ./modules { Capacity, Module, Resistance }
import ./sets { MatchedSet }
import ./warehouse { Hold }

pub data Pick {
  serial: Text,
  shelf: Text,
  capacity: Capacity,
  resistance: Resistance,
  received: Date,
}

pub Pick is fields.Fields

pub fn picks(set: MatchedSet, records: [Module]) -> List<Pick> {
  // What's fetched is the set that was matched: each of its modules, by the serial and the shelf on
  // its record.
  claim result.size == set.members.size and every member in set.members {
    any pick in result {
      pick.serial == records[member.id].serial()
        and pick.shelf == records[member.id].shelf
        and pick.capacity == member.capacity
        and pick.resistance == member.resistance
    }
  }

  rows = set.members.map(member => Pick {
    serial: records[member.id].serial(),
    shelf: records[member.id].shelf,
    capacity: member.capacity,
    resistance: member.resistance,
    received: member.received,
  })

  // This is how Test records sorts them.
  rows.sorted_by(row => (text_order.sort_key(row.shelf), text_order.sort_key(row.serial)))
}

pub fn as_csv(hold: Hold, records: [Module]) -> Text {
  var file = csv.Writer.for_people(',')
  file.write_row(["Customer", "Module", "Shelf", "Capacity (Ah)", "Resistance (milliohms)"])
  for pick in picks(hold.set, records) {
    file.write_row([
      copy hold.customer,
      pick.serial,
      pick.shelf,
      "{pick.capacity}",
      "{pick.resistance}",
    ])
  }

  file.take_text()
}
