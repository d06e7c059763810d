import icons { Icon }
import widgets/tooltips
import ./search_screen { SearchScreen }

view Page() {
  <div class="page">
    <header>
      <h1><Icon name={icons.battery_charging}/>"Matched Sets"</h1>
      <p class="muted wide-only">"Salvaged battery modules, alike enough to sell together"</p>
    </header>
    <main><SearchScreen/></main>
    <tooltips.Tooltips/>
  </div>
}
