// Where the clerk previews a delivery, and books it.
import browser
import icons { Icon }
import uploads
import widgets/dialog
import widgets/toasts
import ./calendar
import ./commands
import ./delivery
import ./delivery_preview { DeliveryPreview }
import ./saving { Outdated, Trouble }
import ./sheet
import ./store
import ./warehouse { MadeUpChoice, Sale }

pub const remove_question = "Remove the made-up stock, and book the delivery?"

// These outlast the dialog, since the clerk may have to close it to sell or release a set.
var text = ""
var is_removing: Bool? = none

pub view DeliveryDialog(on.close) {
  var problem = ""

  live is_first = store.stock.is_made_up()
  live choice = match if @is_first { @is_removing } else { none } {
    none => MadeUpChoice.undecided
    some(false) => MadeUpChoice.keep
    some(true) => MadeUpChoice.remove(store.stock.sales)
  }

  live found = delivery.read(@text, store.stock.serials_in_use(@choice), calendar.today)
  live refusal = if @found.faults.is_empty() {
    store.stock.why_not_book(@found.arrivals, @choice)
  } else {
    none
  }

  task forget_problem {
    restart on @text, @is_removing

    @problem = ""
  }

  action open(files: List<File>) {
    restart if running

    file = files.first() else return
    bytes = await Files.read_bytes(file)
    if bytes is some(found_bytes)
        and sheet.decode(found_bytes) is some(decoded)
        and not decoded.is_blank() {
      @problem = ""
      @text = decoded
    } else {
      @problem =
        "{Files.name(file)} is empty, or couldn't be read as text. Save it as CSV, and try again."
    }
  }

  action book(entered: Text, chosen: MadeUpChoice, count: Int) {
    skip if running

    if chosen is :remove(sales) and not await agrees_to_remove(sales) { return }
    await commands.book(entered, chosen) catch e {
      @problem = match e {
        Outdated(_) => "The stock has just been changed elsewhere, so nothing was booked. The preview is now up to date."
        Trouble(trouble) => trouble.message
      }

      return
    }

    toasts.show("Booked {count.with_noun("module", "modules")}.", kind: :success)
    (@text, @is_removing) = ("", none)
    await on.close()
  }

  // It stays open while the booking waits its turn, to say how that went.
  <dialog.AlertDialog
    aria-label="Delivery"
    class="delivery-dialog"
    on.close={if not book.running { on.close() }}
  >
    <form on.submit={book(@text, @choice, @found.arrivals.size)}>
      <hgroup>
        <h2>"Book a delivery"</h2>
        <p>
          "It needs the headings Module, Model, Shelf, Capacity and Resistance, and may have Damage and Received."
        </p>
      </hgroup>
      <div class="row">
        <uploads.FileButton accept=".csv,.tsv,.txt" multiple={false} on.files={open(value)}>
          <Icon name={icons.upload}/>"Choose a CSV file"
        </uploads.FileButton>
        <button
          type="button"
          class="ghost"
          on.click={Files.download(File([delivery.template()], "delivery.csv"))}
        >
          "Download a template"
        </button>
      </div>
      <label>
        "Or paste its text"
        <textarea
          readonly={book.running}
          wrap="off"
          spellcheck="false"
          value={edit @text}
        ></textarea>
      </label>
      if not @text.is_blank() {
        if @is_first { <MadeUpQuestion/> }
        <DeliveryPreview found={@found} refusal={@refusal}/>
      }
      if not @problem.is_empty() {
        <p class="alert danger problem" role="alert">{@problem}</p>
      }
      <footer>
        <button type="button" disabled={book.running} on.click={on.close()}>"Close"</button>
        <button class="primary" disabled={not @found.faults.is_empty() or @refusal is not none}>
          "Book this delivery"
        </button>
      </footer>
    </form>
  </dialog.AlertDialog>
}

view MadeUpQuestion() {
  <fieldset>
    <legend>"All the stock so far is made up. What should happen to it?"</legend>
    <label>
      <input
        type="radio"
        name="made-up"
        checked={@is_removing == false}
        on.change={@is_removing = false}
      />
      "Keep it, mixed with the real modules"
    </label>
    <label>
      <input
        type="radio"
        name="made-up"
        checked={@is_removing == true}
        on.change={@is_removing = true}
      />
      "Remove it, with its records and sales"
    </label>
    <small class="muted">"Only the first delivery offers this."</small>
  </fieldset>
}

fn agrees_to_remove(sales: [Sale]) -> Bool {
  records = store.stock.modules.size.with_noun("record", "records")
  customers = Set.of(sales.map(sale => sale.hold.customer)).keys().join(", ")
  lost_sales = if sales.is_empty() {
    ""
  } else {
    ", and {sales.size.with_noun("sale", "sales")} to {customers},"
  }

  await dialog.confirm(
    remove_question,
    detail: "Its {records}{lost_sales} will be removed. This can't be undone.",
    accept: "Remove it and book",
    is_destructive: true,
  )
}
