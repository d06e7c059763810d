// The sets that are held, each of which can be picked from the shelves, sold or released, and
// those that have been sold.
import browser
import icons { Icon }
import locale
import time { Date }
import widgets/dialog
import widgets/toasts
import ./commands
import ./group_parts { Batteries, SpreadGauges, hue }
import ./pick_list
import ./saving { Outdated, Trouble }
import ./set_details { SetDetails }
import ./store
import ./warehouse { Hold }

pub view HoldsScreen(on.search) {
  holds = store.stock.holds

  <section aria-label="Held sets" tabindex="-1">
    if holds.is_empty() {
      <div class="empty">
        <p>
          "No sets are held. Holding one for a customer keeps its modules out of every other search."
        </p>
        <button class="primary" on.click={on.search()}>"Find a set"</button>
      </div>
    } else {
      <h2>
        "{holds.size.with_noun("set", "sets")} held, with {holds.sum(hold => hold.set.members.size)} modules in all"
      </h2>
    }
    <ul>
      for hold in holds.reversed() { <HoldCard hold={hold}/> }
    </ul>
  </section>
}

pub view SoldScreen() {
  sales = store.stock.sales

  <section aria-label="Sold sets" tabindex="-1">
    if sales.is_empty() {
      <p class="empty">"No sets have been sold. When a held set is shipped, sell it from Held."</p>
    } else {
      <h2>
        "{sales.size.with_noun("set", "sets")} sold, with {sales.sum(sale => sale.hold.set.members.size)} modules in all"
      </h2>
    }
    <ul>
      for sale in sales.reversed() key sale.hold.number {
        <CustomerCard hold={sale.hold} sold={sale.date}/>
      }
    </ul>
  </section>
}

// The two ways for a hold to end.
table Ending | button: Str       | past: Str {
  release    | "Release the set" | "released"
  sale       | "Sell the set"    | "sold"
}

action release(hold: Hold) {
  skip if running for hold

  await end_hold(hold, :release)
}

action sell(hold: Hold) {
  skip if running for hold

  await end_hold(hold, :sale)
}

// Asks first, and then says how it went.
fn end_hold(hold: Hold, ending: Ending) {
  (customer, size) = (hold.customer, hold.set.order.size)
  (question, detail, report) = match ending {
    :release => (
      "Release the set for {customer}?",
      "Its {size} modules go back into the search, and may be sold to someone else.",
      "{size} modules are back in the search.",
    )
    :sale => (
      "Sell the set to {customer}?",
      "Its {size} modules leave the stock for good. This can't be undone.",
      "Sold {size} modules to {customer}.",
    )
  }

  if not await dialog.confirm(
    question,
    detail: detail,
    accept: ending.button,
    is_destructive: ending == :sale,
  ) {
    return
  }

  {
    if ending == :sale { await commands.sell(hold) } else { await commands.release(hold) }
    toasts.show(report, kind: :success)
  } catch e {
    match e {
      Outdated(_) => toasts.show(
        "The set for {customer} is no longer held, so nothing was {ending.past}.",
        kind: :warning,
      )
      Trouble(trouble) => toasts.show(trouble.message, kind: :error)
    }
  }
}

view HoldCard(hold: Hold) {
  <CustomerCard hold={hold}>
    <button
      class="small ghost end"
      aria-label="Release hold {hold.number}"
      on.click={release(hold)}
    >
      "Release"
    </button>
    <button class="small" aria-label="Sell hold {hold.number}" on.click={sell(hold)}>"Sell"</button>
  </CustomerCard>
}

// `children` are the buttons that go after the pick list's.
view CustomerCard(hold: Hold, children: view(), sold: Date? = none) {
  var is_open = false

  order = hold.set.order
  noun = if sold is none { "Hold" } else { "Sale" }

  <li class="card hold tinted" style.--hue={hue(hold.number)}>
    <hgroup>
      <h3>{hold.customer}</h3>
      <p>
        "{noun} {hold.number} · {order.size} × {order.model.label} · {locale.date(sold else hold.since)}"
      </p>
    </hgroup>
    <Batteries filled={hold.set.members.size}/>
    <SpreadGauges set={hold.set}/>
    <div class="row">
      <button
        class="small"
        aria-label="Pick list for {noun.lower_ascii()} {hold.number}"
        on.click={@is_open = true}
      >
        <Icon name={icons.clipboard_list}/>"Pick list"
      </button>
      children()
    </div>
    if @is_open {
      <PickListDialog hold={hold} on.close={@is_open = false}/>
    }
  </li>
}

view PickListDialog(hold: Hold, on.close) {
  fn download() {
    text = pick_list.as_csv(hold, store.stock.modules)
    Files.download(File([text], "hold-{hold.number}.csv"))
  }

  <dialog.Dialog aria-label="Pick list" class="set-dialog" on.close={on.close()}>
    <div class="tinted">
      <h2>"{hold.set.order.size} × {hold.set.order.model.label} for {hold.customer}"</h2>
      <SetDetails set={hold.set} picks={pick_list.picks(hold.set, store.stock.modules)}/>
      <footer class="row">
        <button class="end" on.click={on.close()}>"Close"</button>
        <button class="primary" autofocus on.click={download()}>"Download CSV"</button>
      </footer>
    </div>
  </dialog.Dialog>
}
