// The sets that are held, each of which can be sold or released.
import widgets/dialog
import widgets/toasts
import ./commands
import ./customer_cards { CustomerCard, CustomerCards }
import ./saving { Outdated, Trouble }
import ./store
import ./warehouse { Hold }

pub view HoldsScreen(on.search) {
  holds = store.stock.holds

  <CustomerCards label="Held sets" state="held" sizes={holds.map(hold => hold.set.members.size)}>
    view empty() {
      <div class="empty">
        <p>
          "No sets are held. Holding one for a customer keeps its modules out of every other search."
        </p>
        <button class="primary" on.click={on.search()}>"Find a set"</button>
      </div>
    }
    for hold in holds.reversed() { <HoldCard hold={hold}/> }
  </CustomerCards>
}

view HoldCard(hold: Hold) {
  <CustomerCard hold={hold}>
    <button
      class="small ghost end"
      aria-label="Release hold {hold.number}"
      on.click={release(hold)}
    >
      "Release"
    </button>
    <button class="small" aria-label="Sell hold {hold.number}" on.click={sell(hold)}>"Sell"</button>
  </CustomerCard>
}

// The two ways for a hold to end.
table Ending | button: Str       | past: Str {
  release    | "Release the set" | "released"
  sale       | "Sell the set"    | "sold"
}

action release(hold: Hold) {
  skip if running for hold

  await end_hold(hold, :release)
}

action sell(hold: Hold) {
  skip if running for hold

  await end_hold(hold, :sale)
}

// Asks first, and then says how it went.
fn end_hold(hold: Hold, ending: Ending) {
  (customer, size) = (hold.customer, hold.set.order.size)
  (question, detail, report) = match ending {
    :release => (
      "Release the set for {customer}?",
      "Its {size} modules go back into the search, and may be sold to someone else.",
      "{size} modules are back in the search.",
    )
    :sale => (
      "Sell the set to {customer}?",
      "Its {size} modules leave the stock for good. This can't be undone.",
      "Sold {size} modules to {customer}.",
    )
  }

  if not await dialog.confirm(
    question,
    detail: detail,
    accept: ending.button,
    is_destructive: ending == :sale,
  ) {
    return
  }

  {
    if ending == :sale { await commands.sell(hold) } else { await commands.release(hold) }
    toasts.show(report, kind: :success)
  } catch e {
    match e {
      Outdated(_) => toasts.show(
        "The set for {customer} is no longer held, so nothing was {ending.past}.",
        kind: :warning,
      )
      Trouble(trouble) => toasts.show(trouble.message, kind: :error)
    }
  }
}
