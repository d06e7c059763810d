import icons { Icon }
import widgets/toasts
import widgets/tooltips
import ./search_screen { SearchScreen }
import ./store

view Page() {
  <div class="page">
    <header>
      <h1><Icon name={icons.battery_charging}/>"Matched Sets"</h1>
      <p class="muted wide-only">"Salvaged battery modules, alike enough to sell together"</p>
    </header>
    if store.is_unreadable {
      <p class="alert warning" role="alert">
        "What this browser had saved couldn't be read, so this is fresh sample stock with no holds."
      </p>
    }
    <main><SearchScreen/></main>
    <toasts.ToastList/>
    <tooltips.Tooltips/>
  </div>
}
