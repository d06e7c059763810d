// Made-up test records. Modules arrive a pack at a time, and those from one car have aged together,
// so the stock lies in clumps along a line: as capacity fades, resistance climbs.
import random { Rng }
import time { Date }
import ./modules { AmpHours, Damage, Milliohms, Model, Module, Reading }
import ./warehouse { Warehouse }

const seed = 7

// `health` is the share of its rated capacity that a pack has left.
data Pack { model: Model, received: Date, shelf: Text, health: F64, milliohms: F64 }

table pack_count(model: Model) -> Int {
  :kestrel => 12
  :marlin  => 9
  :oryx    => 7
  :wren    => 6
}

pub fn stock(today: Date) -> Warehouse {
  var rng = random.new(seed), records = List<Module>()
  for model in Model.all {
    for number in 1..=pack_count(model) {
      pack = make_pack(edit rng, model, number, today)
      for _ in 0..12 + rng.below(9) { records.push(make_module(edit rng, pack)) }
    }
  }

  Warehouse(records.sorted_by(record => record.received))
}

fn make_pack(edit rng: Rng, model: Model, number: Int, today: Date) -> Pack {
  health = 0.67 + 0.24 * (F64(number) - rng.float()) / F64(pack_count(model))
  milliohms_when_new = 72.0 / F64(model.rated)
  Pack {
    model,
    received: today.plus_days(-5 - rng.below(540)) else today,
    shelf: "{Char(u8(Int(model)) + 'A')}{number.zero_pad(2)}",
    health,
    milliohms: milliohms_when_new * (2.6 - 1.6 * health) + 0.11 * rng.normal(),
  }
}

fn make_module(edit rng: Rng, pack: Pack) -> Module {
  amp_hours = F64(pack.model.rated) * pack.health + 0.5 * rng.normal()
  milliohms = pack.milliohms + 0.04 * rng.normal()
  reading = Reading {
    capacity: AmpHours.units((amp_hours * 10.0).to_int_clamped(1, 2000)),
    resistance: Milliohms.units((milliohms * 100.0).to_int_clamped(1, 2000)),
  }

  Module {
    id: 0,
    model: pack.model,
    received: pack.received,
    shelf: pack.shelf,
    reading: if rng.chance(0.06) { none } else { reading },
    damage: if rng.chance(0.06) { rng.choice(Damage.all) } else { none },
  }
}
