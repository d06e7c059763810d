// What the page says while the saved stock can't be read, and the way to carry on without it.
import widgets/dialog
import widgets/toasts
import ./saving { Outdated, Trouble }
import ./store

pub const carry_on_question = "Carry on from the stock on show?"

pub view UnreadableWarning() {
  <div class="alert warning" role="alert">
    <p>
      "What this browser had saved couldn't be read, so "
      if store.is_sample {
        "this is fresh sample stock with no holds."
      } else {
        "these records and holds are the last that could be read."
      }
      " You can search, but nothing can be held, released, sold, booked or recorded."
    </p>
    <button class="small" on.click={carry_on()}>"Carry on from this stock…"</button>
  </div>
}

action carry_on() {
  skip if running

  if await dialog.confirm(
    carry_on_question,
    detail: "Holds and damage notes may be lost, and deliveries and sales may be lost too. Modules that were held, damaged or sold could be offered again.",
    accept: "Carry on",
    is_destructive: true,
  ) {
    await saving.carry_on() catch e {
      match e {
        Outdated(_) => toasts.show("The saved stock can be read again, so it wasn't replaced.")
        Trouble(trouble) => toasts.show(trouble.message, kind: :error)
      }

      return
    }

    toasts.show("Changes can be made again.", kind: :success)
  }
}
