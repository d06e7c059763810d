// Where the clerk enters what the customer wants.
import ./desk
import ./entries { Scale }
import ./modules { AmpHours, Milliohms, Model }

pub view OrderForm() {
  <section class="card order" aria-label="Order">
    <fieldset class="models">
      <legend>"Model"</legend>
      for model in Model.all { <ModelChoice model={model}/> }
    </fieldset>
    <SizeLimit/>
    <MinimumLimit key={desk.order.model}/>
    <SpreadLimits/>
  </section>
}

view ModelChoice(model: Model) {
  live count = desk.set_count(model, desk.priority)

  <label class="model">
    <input
      type="radio"
      name="model"
      checked={desk.order.model == model}
      on.change={desk.choose_model(model)}
    />
    <span class="name">{model.label}</span>
    <span class="count" class.none={@count == 0}>{@count.with_noun("set", "sets")}</span>
  </label>
}

view SizeLimit() {
  <Limit
    label="Modules in a set"
    scale={:size}
    shown="{desk.order.size}"
    on.enter={desk.set_size(value)}
  >
    view slider(label) {
      <input
        type="range"
        aria-label={label}
        min="2"
        max="48"
        step="1"
        value={desk.order.size}
        on.input={desk.set_size(value)}
      />
    }
  </Limit>
}

view MinimumLimit() {
  rated = desk.order.model.rated
  percent = desk.order.minimum.units * 100 / rated.units

  <Limit
    label="Minimum capacity"
    scale={:capacity}
    shown="{desk.order.minimum}"
    on.enter={desk.set_minimum(AmpHours.units(value))}
    unit="Ah"
    hint="{percent}% of the {rated} Ah that it held when new"
  >
    view slider(label) {
      <input
        type="range"
        aria-label={label}
        min="0"
        max="{rated}"
        step="0.1"
        value={desk.order.minimum}
        on.input={desk.set_minimum(value)}
      />
    }
  </Limit>
}

view SpreadLimits() {
  <Limit
    label="Capacity spread"
    scale={:capacity_spread}
    shown="{desk.order.spreads.capacity}"
    on.enter={desk.set_capacity_spread(AmpHours.units(value))}
    unit="Ah"
  >
    view slider(label) {
      <input
        type="range"
        aria-label={label}
        min="0.1"
        max="5"
        step="0.1"
        value={desk.order.spreads.capacity}
        on.input={desk.set_capacity_spread(value)}
      />
    }
  </Limit>
  <Limit
    label="Resistance spread"
    scale={:resistance_spread}
    shown="{desk.order.spreads.resistance}"
    on.enter={desk.set_resistance_spread(Milliohms.units(value))}
    unit="mΩ"
    hint="A spread is the gap allowed between a set's highest reading and its lowest."
  >
    view slider(label) {
      <input
        type="range"
        aria-label={label}
        min="0.01"
        max="0.5"
        step="0.01"
        value={desk.order.spreads.resistance}
        on.input={desk.set_resistance_spread(value)}
      />
    }
  </Limit>
}

// A number that can be typed exactly, or slid to watch the results change. The caller draws the
// slider, since it's the type of an input's value that decides which entries it takes. `on.enter`
// is sent what was typed, in the scale's steps.
view Limit(
  label: Text,
  scale: Scale,
  shown: Text,
  on.enter: Int,
  slider: view(Text),
  unit: Str = "",
  hint: Str = "",
) {
  var entry = shown
  var advice = ""

  fn enter() {
    if scale.steps(@entry) is some(steps) {
      @advice = ""
      on.enter(steps)
    } else {
      @advice = scale.advice(@entry)
    }
  }

  task follow_value {
    restart on shown

    @advice = ""
    if scale.steps(@entry) != scale.steps(shown) { @entry = shown }
  }

  <div class="limit">
    <label>
      <span>{label}</span>
      <span class="input">
        <input
          inputmode="decimal"
          aria-label={label}
          aria-invalid={not @advice.is_empty() and scale.steps(@entry) is none}
          value={edit @entry}
          on.change={enter()}
          on.blur={if scale.steps(@entry) is none { @entry = shown }}
        />
        if not unit.is_empty() { <span>{unit}</span> }
      </span>
    </label>
    slider("{label} slider")
    if not @advice.is_empty() { <small class="field-error" role="alert">{@advice}</small> }
    if not hint.is_empty() { <small class="muted">{hint}</small> }
  </div>
}
