// The groups that fall short, and what each would need.
import widgets/tooltips
import ./desk
import ./group_parts { Batteries, near_miss_hue }
import ./groups
import ./near_misses { NearMiss, Widening }
import ./store

pub view NearMissList() {
  if desk.misses.is_empty() { return }
  <section aria-label="Near misses" tabindex="-1">
    <h2>"Near misses " <small class="muted">"The fullest groups among the leftovers"</small></h2>
    <ul>
      for position, miss in desk.misses key position {
        <MissCard label={groups.letter(position)} miss={miss}/>
      }
    </ul>
  </section>
}

view MissCard(label: Str, miss: NearMiss) {
  live widening = miss.widening(desk.pool, desk.plan, desk.priority)

  window = miss.window
  serials = miss.members.map(member => store.stock.modules[member.id].serial())

  <li
    class="card miss tinted"
    class.lit={groups.is_lit(label)}
    style.--hue={near_miss_hue}
    on.pointerenter={groups.light(label)}
    on.pointerleave={groups.dim()}
    on.keyup={if event.key == "Tab" { groups.light(label) }}
    on.focusout={groups.dim()}
  >
    <header>
      <span class="letter">{label}</span>
      <h3>"Needs {miss.needed} more"</h3>
      <tooltips.HoverCard popup_label="Modules in near miss {label}">
        view label() {
          <small class="muted" tabindex="0">"{miss.members.size} of {desk.order.size}"</small>
        }
        <span class="serials">{serials.join(", ")}</span>
      </tooltips.HoverCard>
    </header>
    <Batteries filled={miss.members.size} missing={miss.needed}/>
    <p class="muted wanted">
      "Any within {window.corner.capacity}–{window.highest_capacity()} Ah, "
      <span>"{window.corner.resistance}–{window.highest_resistance()} mΩ"</span>
      " will do"
    </p>
    if @widening is some(offer) { <WidenButton offer={offer}/> }
  </li>
}

view WidenButton(offer: Widening) {
  fn widen() {
    spreads = offer.spreads
    desk.set_capacity_spread(spreads.capacity)
    desk.set_resistance_spread(spreads.resistance)
    groups.dim()
  }

  // Another offer takes this one's place at once, and a double click mustn't accept that too.
  <button class="small" on.click={if event.click_count <= 1 { widen() }}>
    <span>"Widen to {changes(offer)} "</span>
    <strong>"→ {offer.set_count.with_noun("set", "sets")}"</strong>
  </button>
}

fn changes(offer: Widening) -> Text {
  var wider = List<Text>()
  if offer.spreads.capacity != desk.order.spreads.capacity {
    wider.push("{offer.spreads.capacity} Ah")
  }

  if offer.spreads.resistance != desk.order.spreads.resistance {
    wider.push("{offer.spreads.resistance} mΩ")
  }

  wider.join(", ")
}
