// Where the clerk looks a set over, and holds it for a customer.
import widgets/dialog
import widgets/toasts
import ./commands
import ./group_parts { hue }
import ./groups
import ./pick_list { Pick }
import ./saving { Outdated, Trouble }
import ./set_details { SetDetails }
import ./sets { MatchedSet }
import ./store

// This is a copy, so the set that's held is the one that was shown, even if the results change or
// its records go with the made-up stock. `picks` are for when they have gone.
data Review { rank: Int, set: MatchedSet, picks: List<Pick> }

var review: Review? = none

// A customer often takes several sets, so the name is kept for the next one.
var customer = ""

pub fn open(rank: Int, set: MatchedSet) {
  @review = Review { rank, set, picks: pick_list.picks(set, store.stock.modules) }
}

fn close() {
  @review = none
  groups.dim()
}

pub view HoldDialog() {
  Review { rank, set, picks } = @review else return

  <HoldForm rank={rank} set={set} picks={picks}/>
}

view HoldForm(rank: Int, set: MatchedSet, picks: List<Pick>) {
  var problem = ""

  // A serial or a shelf may be corrected in another tab meanwhile.
  live rows = if set.members.all(member => member.record_in(store.stock.modules) is not none) {
    pick_list.picks(set, store.stock.modules)
  } else {
    picks
  }

  action hold() {
    skip if running

    name = @customer.trim()
    if name.is_empty() { return }
    await commands.hold(set, name) catch e {
      @problem = match e {
        Outdated(_) => "One of these modules has just been held, sold, retested, given another model or removed elsewhere. Cancel, and choose another set."
        Trouble(trouble) => trouble.message
      }

      return
    }

    toasts.show("Held {set.order.size} modules for {name}.", kind: :success)
    close()
  }

  // It stays open while the hold waits its turn, to say how that went.
  <dialog.Dialog
    aria-label="Hold set {rank}"
    class="set-dialog"
    on.close={if not hold.running { close() }}
  >
    <form class="tinted" style.--hue={hue(rank)} on.submit={hold()}>
      <h2>"Set {rank}: {set.order.size} × {set.order.model.label}"</h2>
      <SetDetails set={set} picks={@rows}/>
      <label>
        "Customer" <input autofocus placeholder="Who is it for?" value={edit @customer}/>
      </label>
      if not @problem.is_empty() { <p class="alert danger" role="alert">{@problem}</p> }
      <footer>
        <button type="button" disabled={hold.running} on.click={close()}>"Cancel"</button>
        <button class="primary" disabled={@customer.is_blank()}>"Hold this set"</button>
      </footer>
    </form>
  </dialog.Dialog>
}
