// The cards that Held and Sold are both drawn from.
import icons { Icon }
import locale
import time { Date }
import ./group_parts { Batteries, SpreadGauges, hue }
import ./pick_list_dialog { PickListDialog }
import ./warehouse { Hold }

// `children` are the cards, and `sizes` are how many modules each one's set has. `state` is "held"
// or "sold".
pub view CustomerCards(label: Str, state: Str, sizes: List<Int>, empty: view(), children: view()) {
  <section aria-label={label} tabindex="-1">
    if sizes.is_empty() {
      empty()
    } else {
      <h2>"{sizes.size.with_noun("set", "sets")} {state}, with {sizes.sum()} modules in all"</h2>
    }
    <ul>children()</ul>
  </section>
}

// `children` are the buttons that go after the pick list's.
pub view CustomerCard(hold: Hold, children: view(), sold: Date? = none) {
  var is_open = false

  order = hold.set.order
  noun = if sold is none { "Hold" } else { "Sale" }

  <li class="card hold tinted" style.--hue={hue(hold.number)}>
    <hgroup>
      <h3>{hold.customer}</h3>
      <p>
        "{noun} {hold.number} · {order.size} × {order.model.label} · {locale.date(sold else hold.since)}"
      </p>
    </hgroup>
    <Batteries filled={hold.set.members.size}/>
    <SpreadGauges set={hold.set}/>
    <div class="row">
      <button
        class="small"
        aria-label="Pick list for {noun.lower_ascii()} {hold.number}"
        on.click={@is_open = true}
      >
        <Icon name={icons.clipboard_list}/>"Pick list"
      </button>
      children()
    </div>
    if @is_open {
      <PickListDialog hold={hold} on.close={@is_open = false}/>
    }
  </li>
}
