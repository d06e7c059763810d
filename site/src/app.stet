import icons { Icon }
import json
import widgets/dialog
import widgets/tabs
import widgets/toasts
import widgets/tooltips
import ./delivery_dialog { remove_question }
import ./desk
import ./holds_screen { HoldsScreen }
import ./records_screen { RecordsScreen }
import ./search_screen { SearchScreen }
import ./sold_screen { SoldScreen }
import ./stock_keys
import ./store
import ./turns
import ./unreadable_warning { UnreadableWarning, carry_on_question }
import ./warehouse { Warehouse }

// A customer loses a set only after a yes to a question that names them.
claim before Warehouse.release(_, hold) {
  any dialog.confirm(question) returned true { question.ends_with(" set for {hold.customer}?") }
}

// A sale can't be undone, so it takes such a yes too.
claim before Warehouse.sell(_, hold, _) {
  any dialog.confirm(question) returned true { question == "Sell the set to {hold.customer}?" }
}

// The made-up stock is removed only after a yes.
claim before Warehouse.book(_, _, choice) {
  if choice is :remove(_) { dialog.confirm(title: remove_question) returned true }
}

// Saved stock that can't be read is never replaced without a yes to carrying on without it.
claim before stock_keys.replace_text(replaced, _) {
  if replaced is some(text) and json.try_decode<Warehouse>(text) is none {
    dialog.confirm(title: carry_on_question) returned true
  }
}

// Undoing a save puts back just the text that it replaced.
claim before stock_keys.restore_text(restored) {
  stock_keys.replace_text(restored, _) returned true
}

// There's no way round those two. List nothing here that decides what to write to the stock's key.
claim never uses Storage.set except [
  stock_keys.replace_text,
  stock_keys.restore_text,
  stock_keys.set_stamp,
  stock_keys.set_aside,
  turns.take_turn,
  turns.Turn.commit,
  store.note_first_visit,
  desk.choose,
]

type Screen = search | holds | sold | records

var screen = Screen.search

fn title(shown: Screen) -> Text {
  match shown {
    :search => "Find sets"
    :holds => "Held ({store.stock.holds.size})"
    :sold => "Sold ({store.stock.sales.size})"
    :records => "Test records"
  }
}

view Page() {
  <div class="page">
    <header>
      <h1><Icon name={icons.battery_charging}/>"Matched Sets"</h1>
      <p class="muted wide-only">"Salvaged battery modules, alike enough to sell together"</p>
      <tabs.Tabs
        id="screens"
        aria-label="Screens"
        items={Screen.all}
        selected={@screen}
        on.select={@screen = value}
      >
        view label(shown) { {title(shown)} }
      </tabs.Tabs>
    </header>
    if store.is_unreadable { <UnreadableWarning/> }
    <main>
      <tabs.Panel id="screens">
        match @screen {
          :search => <SearchScreen/>
          :holds => <HoldsScreen on.search={@screen = :search}/>
          :sold => <SoldScreen/>
          :records => <RecordsScreen/>
        }
      </tabs.Panel>
    </main>
    <dialog.ConfirmDialog/>
    <toasts.ToastList/>
    <tooltips.Tooltips/>
  </div>
}
