// Saved data is the one way round the proofs: they take it on trust that the JSON reader tests each
// `where`, and it has skipped a check before without a warning. So each rule of a set or a
// Warehouse has a fault here that breaks it and no other. A new rule needs one too.
import json { Json }
import test_tabs { BrowserTab, css, open_blank_tab, open_tab }
import time { Date }
import ./helpers
import ./modules { AmpHours, Capacity, Damage, Milliohms, Model, Resistance, Serial }
import ./page_helpers { agree_to_carry_on }
import ./warehouse { Warehouse }

// These are written as a Warehouse is, but have none of its rules.
data Pair is Json { capacity: AmpHours, resistance: Milliohms }
data RawOrder is Json { model: Model, size: Int, minimum: AmpHours, spreads: Pair }
data RawSet is Json { order: RawOrder, members: List<RawMember> }
data RawHold is Json { number: Int, customer: Text, since: Date, set: RawSet }
data RawSale is Json { hold: RawHold, date: Date }

data RawStock is Json {
  stet_version: Int?,
  modules: List<RawModule>,
  holds: List<RawHold>,
  sales: List<RawSale>?,
  next_number: Int,
}

data RawModule is Json {
  id: Int,
  model: Model,
  received: Date,
  shelf: Text,
  reading: Pair?,
  damage: Damage?,
  booked_as: Text? = none,
}

data RawMember is Json {
  id: Int,
  model: Model,
  received: Date,
  capacity: Capacity,
  resistance: Resistance,
  booked_as: Serial? = none,
}

fn kestrel(id: Int, capacity: Capacity, resistance: Resistance) -> RawMember {
  RawMember { id, model: :kestrel, received: helpers.today, capacity, resistance }
}

// Three holds of three like modules, and a tenth that's free.
fn sound_data() -> RawStock {
  modules = List.filled_by(10, id => RawModule {
    id,
    model: :kestrel,
    received: helpers.today,
    shelf: "A-01",
    reading: Pair { capacity: 50.0, resistance: 1.5 },
    damage: none,
  })

  spreads = Pair { capacity: 1.0, resistance: 0.2 }
  holds = List.filled_by(3, position => RawHold {
    number: position + 1,
    customer: "Ada",
    since: helpers.today,
    set: RawSet {
      order: RawOrder { model: :kestrel, size: 3, minimum: 42.0, spreads },
      members: List.filled_by(3, seat => kestrel(3 * position + seat, 50.0, 1.5)),
    },
  })

  RawStock { stet_version: 2, modules, holds, sales: some([]), next_number: 4 }
}

// The three sets may have been saved before there were sales, or some may have been sold since.
type Age = version_1 | sold(Int)

const ages: List<Age> = [:version_1, :sold(0), :sold(1), :sold(2), :sold(3)]

fn RawStock.written(self, age: Age) -> Text {
  json.encode(match age {
    :version_1 => RawStock { ..self, stet_version: none, sales: none }
    :sold(count) => RawStock {
      ..self,
      holds: @holds[count..],
      sales: @holds[..count].map(hold => RawSale { hold, date: helpers.today }),
    }
  })
}

// Changes a held module's readings in both its set and its record, so that the two still agree.
fn RawStock.retest(edit self, id: Int, capacity: Capacity, resistance: Resistance) {
  @modules[id].reading = Pair { capacity, resistance }
  @holds[id / 3].set.members[id % 3] = kestrel(id, capacity, resistance)
}

fn RawStock.relabel(edit self, id: Int, serial: Serial) {
  @modules[id].booked_as = serial
  @holds[id / 3].set.members[id % 3].booked_as = serial
}

type Fault =
  | one_too_few
  | one_too_many
  | counted_twice
  | other_model
  | below_minimum
  | capacity_too_high
  | capacity_too_low
  | resistance_too_high
  | resistance_too_low
  | in_next_hold_too
  | in_previous_hold_too
  | shared_number
  | number_not_yet_issued
  | damaged
  | untested
  | record_has_other_model
  | record_has_other_capacity
  | record_has_other_resistance
  | no_such_record
  | negative_id
  | record_out_of_place
  | set_of_one
  | no_capacity_spread
  | no_resistance_spread
  | beyond_the_bench
  | repeats_a_made_up_serial
  | repeats_a_booked_serial
  | record_has_other_serial
  | booked_under_another_serial
  | malformed_serial

// Sound data, but for one fault at the held module `id`. Each limit is missed by a single step.
fn data_with(fault: Fault, id: Int, age: Age = :sold(0)) -> Text {
  (position, seat) = (id / 3, id % 3)
  (next, previous) = ((position + 1) % 3, (position + 2) % 3)
  var it = sound_data()
  match fault {
    :one_too_few => _ = it.holds[position].set.members.remove(seat)
    :one_too_many => it.holds[position].set.members.insert(seat, kestrel(9, 50.0, 1.5))
    :counted_twice => it.holds[position].set.members[(seat + 1) % 3].id = id
    :other_model => {
      it.modules[id].model = :wren
      it.holds[position].set.members[seat].model = :wren
    }
    :below_minimum => {
      it.holds[position].set.order.minimum = 50.0
      it.retest(id, 49.9, 1.5)
    }
    :capacity_too_high => it.retest(id, 51.1, 1.5)
    :capacity_too_low => it.retest(id, 48.9, 1.5)
    :resistance_too_high => it.retest(id, 50.0, 1.71)
    :resistance_too_low => it.retest(id, 50.0, 1.29)
    :in_next_hold_too => it.holds[next].set.members[seat].id = id
    :in_previous_hold_too => it.holds[previous].set.members[(seat + 1) % 3].id = id
    :shared_number => it.holds[next].number = position + 1
    :number_not_yet_issued => it.holds[position].number = 4
    :damaged => it.modules[id].damage = Damage.all[seat]
    :untested => it.modules[id].reading = none
    :record_has_other_model => it.modules[id].model = :wren
    :record_has_other_capacity => it.modules[id].reading = Pair { capacity: 50.1, resistance: 1.5 }
    :record_has_other_resistance => it.modules[id].reading = Pair {
      capacity: 50.0,
      resistance: 1.51,
    }
    :no_such_record => it.holds[position].set.members[seat].id = 10
    :negative_id => it.holds[position].set.members[seat].id = -1
    :record_out_of_place => it.modules[id].id = 9
    :set_of_one => {
      it.holds[position].set.order.size = 1
      it.holds[position].set.members.truncate(1)
    }
    :no_capacity_spread => it.holds[position].set.order.spreads.capacity = 0.0
    :no_resistance_spread => it.holds[position].set.order.spreads.resistance = 0.0
    :beyond_the_bench => it.modules[9].reading = Pair { capacity: 200.1, resistance: 1.5 }
    :repeats_a_made_up_serial => it.modules[9].booked_as = "ke-000{id + 1}"
    :repeats_a_booked_serial => {
      it.relabel(id, "N-1")
      it.modules[9].booked_as = "n-1"
    }
    :record_has_other_serial => it.modules[id].booked_as = "N-1"
    :booked_under_another_serial => {
      it.relabel(id, "N-1")
      it.modules[id].booked_as = ["N-2", "n-1"][id % 2]
    }
    :malformed_serial => it.modules[9].booked_as = ["", "-1", "N 1", "N".repeat(21)][id % 4]
  }

  it.written(age)
}

// The held module `id` is right on its set's minimum, and a whole spread from the others both ways.
// Its serial is as long as can be.
fn data_on_the_limits(id: Int, age: Age = :sold(0)) -> Text {
  var it = sound_data()
  it.holds[id / 3].set.order.minimum = 49.0
  it.retest(id, 49.0, 1.7)
  it.relabel(id, "Az-09".repeat(4))
  it.written(age)
}

test "saved data that keeps the rules reads back whole, even right on its limits" {
  age = Age.sold(each(0..=3))
  text = each(sound_data().written(age), data_on_the_limits(each(0..9), age))
  expect json.encode(json.decode<Warehouse>(text)) == text
}

test "what was saved before there were sales reads back whole too" {
  id = each(0..9)
  expect json.encode(json.decode<Warehouse>(data_on_the_limits(id, :version_1)))
    == data_on_the_limits(id)
}

// The page wrote this while each member of a set still had its own copy of its serial.
const written_by_version_2: List<Text> = [
  `{"stet_version":2,"modules":[`,
  `{"id":0,"model":"kestrel","received":"2027-03-01","shelf":"A-01",`,
  `"reading":{"capacity":50.0,"resistance":1.50}},`,
  `{"id":1,"model":"kestrel","received":"2027-02-26","shelf":"A-01",`,
  `"reading":{"capacity":50.1,"resistance":1.52}},`,
  `{"id":2,"model":"kestrel","received":"2027-03-01","shelf":"E01",`,
  `"reading":{"capacity":50.0,"resistance":1.50},`,
  `"booked_as":"N-1"},`,
  `{"id":3,"model":"kestrel","received":"2027-03-01","shelf":"E01",`,
  `"reading":{"capacity":50.0,"resistance":1.50},`,
  `"booked_as":"n-2"}],`,
  `"holds":[{"number":2,"customer":"Ben","since":"2027-03-01","set":{`,
  `"order":{"model":"kestrel","size":2,"minimum":42.0,"spreads":{"capacity":1.0,"resistance":0.10}},`,
  `"members":[`,
  `{"id":3,"model":"kestrel","received":"2027-03-01","capacity":50.0,"resistance":1.50,`,
  `"booked_as":"n-2"},`,
  `{"id":1,"model":"kestrel","received":"2027-02-26","capacity":50.1,"resistance":1.52}]}}],`,
  `"sales":[{"hold":{"number":1,"customer":"Ada","since":"2027-02-27","set":{`,
  `"order":{"model":"kestrel","size":2,"minimum":42.0,"spreads":{"capacity":1.0,"resistance":0.10}},`,
  `"members":[`,
  `{"id":0,"model":"kestrel","received":"2027-03-01","capacity":50.0,"resistance":1.50},`,
  `{"id":2,"model":"kestrel","received":"2027-03-01","capacity":50.0,"resistance":1.50,`,
  `"booked_as":"N-1"}]}},"date":"2027-03-01"}],"next_number":3}`,
]

test "stock that version 2 wrote is read, and written again byte for byte" {
  text = written_by_version_2.join("")
  found = json.decode<Warehouse>(text)
  expect found.hold_of(3)?.customer == "Ben" and found.buyers().get(2) == "Ada"
  expect json.encode(found) == text and found.is_written_as(text)
}

// This is how the version without sales declared what it read.
data VersionOne is Json { modules: List<RawModule>, holds: List<RawHold>, next_number: Int }

test "a tab that's still on the version without sales can't read today's stock" {
  old_text = sound_data().written(:version_1)
  expect json.try_decode<VersionOne>(old_text) is not none
  expect json.try_decode<VersionOne>(json.encode(json.decode<Warehouse>(old_text))) is none
}

test "saved data with any one fault is refused, whichever held or sold module it's at" {
  expect json.try_decode<Warehouse>(data_with(each(Fault.all), each(0..9), each(ages))) is none
}

fn open_with(saved_text: Str) -> BrowserTab {
  tab = open_tab("/")
  tab.store(:unsent, "warehouse", saved_text)
  tab.reload()
  tab
}

// The tests above run as native code. This one tries the JavaScript reader that the page ships.
test "the page refuses each fault too, and takes data that's right on its limits" with test_tabs {
  set_time_limit(120s)
  id = each(0..9)
  tab = open_with(json.encode(sound_data()))
  for fault in Fault.all {
    tab.store(:unsent, "warehouse", data_with(fault, id))
    expect (fault, tab.count(css(".alert"))) == (fault, 1)
    tab.store(:unsent, "warehouse", data_with(fault, id, ages[(id + Int(fault)) % ages.size]))
    expect (fault, tab.count(css(".alert"))) == (fault, 1)
    tab.store(:unsent, "warehouse", data_on_the_limits(id))
    expect tab.count(css(".alert")) == 0 and tab.is_visible("Held (3)")
  }
}

test "the page opens with no holds if its saved data has a fault, and says so" with test_tabs {
  tab = open_with(data_with(each(Fault.in_next_hold_too, Fault.capacity_too_high), 0))
  expect tab.has_text(css(".alert"), "fresh sample stock") and tab.is_visible("Held (0)")
}

test "an open page keeps its holds if another tab saves a fault, and says so" with test_tabs {
  tab = open_with(json.encode(sound_data()))
  tab.store(:unsent, "warehouse", data_with(:in_next_hold_too, 0))
  expect tab.has_text(css(".alert"), "the last that could be read") and tab.is_visible("Held (3)")
  agree_to_carry_on(tab)
  tab.click("Held (3)")
  tab.click("Release hold 3")
  tab.click("Release the set")
  var expected = sound_data()
  expected.holds.truncate(2)
  expect tab.stored(:unsent, "warehouse") == json.encode(expected)
  expect tab.count(css(".alert")) == 0
}

test "saved text that's spoiled, or from a later version, is put aside" with test_tabs {
  sound = json.encode(sound_data())
  text = each("nonsense", sound.replace(`"next_number"`, `"invoices":[7],"next_number"`))
  tab = open_with(sound)
  tab.store(:unsent, "warehouse", text)
  if text == "nonsense" { agree_to_carry_on(tab) }
  tab.click("Held (3)")
  for number in 1..=2 {
    tab.click("Release hold {number}")
    tab.click("Release the set")
  }

  expect tab.is_visible("Held (1)") and tab.stored(:unsent, "warehouse.unread") == text
}

test "stock from before there were sales opens, and isn't put aside as if it were spoiled"
    with test_tabs {
  tab = open_with(sound_data().written(:version_1))
  tab.store(:unsent, "warehouse.unread", "older nonsense")
  tab.click("Held (3)")
  tab.click("Pick list for hold 2")
  expect tab.texts(css("dialog td:first-child")) == ["KE-0004", "KE-0005", "KE-0006"]
  tab.click("Close")
  tab.click("Release hold 3")
  tab.click("Release the set")
  expect tab.is_visible("Held (2)") and tab.stored(:unsent, "warehouse.unread") == "older nonsense"
}

test "what an earlier version saved is taken over" with test_tabs {
  tab = open_blank_tab()
  tab.store(:local, "warehouse", sound_data().written(:version_1))
  tab.visit("/")
  tab.click("Held (3)")
  tab.click("Release hold 3")
  tab.click("Release the set")
  tab.reload()
  expect tab.is_visible("Held (2)") and tab.count(css(".alert")) == 0
}
