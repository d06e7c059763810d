import ./helpers { today }

test "every model has sound, damaged and untested modules, all of which have arrived" {
  model = each(Model.kestrel, Model.marlin, Model.oryx, Model.wren)
  records = stock(today).modules.filter(module => module.model == model)
  expect records.count(module => module.candidate() is not none) > 70
  expect records.any(module => module.damage is not none and module.reading is not none)
  expect records.any(module => module.reading is none)
  expect records.all(module => module.received < today)
}
