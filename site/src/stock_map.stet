// A scatter plot of one model's tested, unsold modules, with an outline round each group.
import browser
import ./chart { Chart, Point }
import ./desk
import ./flags { Spot, flag_size }
import ./groups { Group }
import ./hold_dialog
import ./modules { AmpHours, Milliohms, Module, Reading }
import ./store
import ./windows

table Mark | label: Str {
  in_set   | "In a set"
  spare    | "Left over"
  weak     | "Below minimum"
  held     | "Held"
  damaged  | "Damaged"
}

live records = store.stock.modules.filter(
  module => module.model == desk.order.model and not store.buyers.has(module.id)
)

live scale = Chart(@records.filter_map(module => module.reading))

pub view StockMap() {
  <figure>
    <span class="axis-title up">"Internal resistance, mΩ"</span>
    <Plot/>
    <span class="axis-title across">"Capacity, Ah"</span>
    <Legend/>
  </figure>
}

view Plot() {
  // The clerk has slid the spreads here, with the pointer or the arrow keys.
  var corner: Reading? = none

  fn center_on(point: Point) {
    @corner = @scale.window_around(point, desk.order.spreads)?.corner
  }

  fn slide(across: Int, up: Int) {
    groups.dim()
    if @corner is none { center_on(Point { x: 50.0, y: 50.0 }) }
    if @corner is some(from) { @corner = @scale.slide(from, across, up) }
  }

  <div
    class="plot"
    class.has-lit={groups.lit is not none}
    role="group"
    aria-label="Map. The arrow keys slide the spreads, and go further with Shift."
    tabindex="0"
    on.pointermove={center_on(Point {
      x: event.x * 100.0 / event.width,
      y: event.y * 100.0 / event.height,
    })}
    on.pointerenter={groups.dim()}
    on.pointerleave={@corner = none}
    on.keydown={
      step = if event.shift { 10 } else { 1 }
      if event.alt or event.ctrl or event.meta { return }
      match event.key {
        "ArrowLeft" => slide(-step, 0)
        "ArrowRight" => slide(step, 0)
        "ArrowUp" => slide(0, step)
        "ArrowDown" => slide(0, -step)
        else => return
      }
      event.prevent_default()
    }
    on.blur={@corner = none}
  >
    if @records.any(module => module.reading is not none) {
      <Ticks/>
    } else {
      <p class="unstocked">"No tested {desk.order.model.label} modules are in stock."</p>
    }
    <svg role="img" aria-label="Each tested module, by capacity and internal resistance">
      <rect
        class="too-weak"
        width="{@scale.across.percent(desk.order.minimum.units).clamp(0.0, 100.0)}%"
        height="100%"
      />
      <svg viewBox="0 0 100 100" preserveAspectRatio="none">
        for group in groups.all { <Outline group={group}/> }
      </svg>
      for module in @records { <Dot module={module}/> }
    </svg>
    if groups.lit is some(group) {
      <WindowFrame window={group.window} caption=""/>
    } else if @corner is some(corner) {
      window = windows.Window { corner, spreads: desk.order.spreads }
      <WindowFrame window={window} caption="{desk.pool.inside(window).size} usable here"/>
    }
    <Flags/>
  </div>
}

view Ticks() {
  for units in @scale.across.ticks() {
    <div class="tick across" aria-hidden="true" style.left="{@scale.across.percent(units)}%">
      <span>"{AmpHours.units(units)}"</span>
    </div>
  }
  for units in @scale.up.ticks() {
    <div class="tick up" aria-hidden="true" style.bottom="{@scale.up.percent(units)}%">
      <span>"{Milliohms.units(units)}"</span>
    </div>
  }
}

view Outline(group: Group) {
  corners = @scale.outline(group.members).map(corner => "{corner.x},{corner.y}")

  <polygon
    class="outline tinted"
    class.short={group.rank is none}
    class.lit={groups.is_lit(group.label)}
    style.--hue={group.hue}
    points={corners.join(" ")}
  />
}

// A flag keeps its size however the map is stretched, so it takes a measurement to see which fit.
view Flags() {
  var width = 0.0
  var height = 0.0

  live spots = groups.all.map(group => {
    summit = @scale.summit(group.members)
    Spot { x: pixels(summit.x, @width), y: pixels(summit.y, @height) }
  })

  live drawn = flags.that_fit(@spots, groups.all.find_where(group => groups.is_lit(group.label)))

  fn measure(element: HTMLElement) {
    box = element.get_bounding_client_rect()
    @width = box.width
    @height = box.height
  }

  <div
    class="flags"
    style.--flag-size="{flag_size}px"
    on.mount={
      measure(element)
      ResizeObserver(_ => measure(element)).observe(element)
    }
  >
    for position, group in groups.all {
      if @drawn.has(position) { <Flag group={group}/> }
    }
  </div>
}

fn pixels(percent: F64, length: F64) -> Int {
  (percent / 100.0 * length).round().to_int() else panic("a group is on the map")
}

// A click on a flag is a shortcut. The keyboard reaches the same dialog from the set's card.
view Flag(group: Group) {
  summit = @scale.summit(group.members)

  <span
    class="flag tinted"
    class.short={group.rank is none}
    class.lit={groups.is_lit(group.label)}
    role="presentation"
    aria-hidden="true"
    style.--hue={group.hue}
    style.left="{summit.x}%"
    style.top="{summit.y}%"
    on.pointerenter={groups.light(group.label)}
    on.pointerleave={groups.dim()}
    on.click={if group.rank is some(rank) { hold_dialog.open(rank, desk.plan.sets[rank - 1]) }}
  >
    {group.label}
  </span>
}

view WindowFrame(window: windows.Window, caption: Str) {
  area = @scale.area(window)

  <div class="clip">
    <div
      class="window"
      style.left="{area.left}%"
      style.top="{area.top}%"
      style.width="{area.width}%"
      style.height="{area.height}%"
    >
      if not caption.is_empty() { <span class.below={area.top < 8.0}>{caption}</span> }
    </div>
  </div>
}

fn mark_for(module: Module, reading: Reading, group: Group?) -> Mark {
  if module.damage is not none { return :damaged }
  if store.stock.is_held(module.id) { return :held }
  if reading.capacity < desk.order.minimum { return :weak }
  if group?.rank is not none { :in_set } else { :spare }
}

view Dot(module: Module) {
  live group = groups.all.first_where(it => it.members.any(member => member.id == module.id))

  reading = module.reading else return
  mark = mark_for(module, reading, @group)
  point = @scale.point(reading.capacity, reading.resistance)

  <svg
    class="dot"
    class.tinted={@group is not none}
    class.lit={groups.is_lit(@group?.label else "")}
    style.--hue={@group?.hue else 0}
    x="{point.x}%"
    y="{point.y}%"
    data-tip="{module.serial()} · {reading.capacity} Ah · {reading.resistance} mΩ · {mark.label}"
  >
    <Shape mark={mark}/>
  </svg>
}

view Shape(mark: Mark) {
  match mark {
    :damaged => <path class="damaged" d="M-3 -3L3 3M-3 3L3 -3"/>
    :held => <rect class="held" x="-3" y="-3" width="6" height="6"/>
    else => <circle class={mark.name} r="3.3"/>
  }
}

view Legend() {
  <figcaption>
    for mark in Mark.all {
      <span>
        <svg viewBox="-5 -5 10 10" aria-hidden="true"><Shape mark={mark}/></svg>{mark.label}
      </span>
    }
    <span class="untested">
      "{@records.count(module => module.reading is none)} untested, not shown"
    </span>
  </figcaption>
}
