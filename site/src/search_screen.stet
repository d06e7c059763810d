import ./desk
import ./hold_dialog { HoldDialog }
import ./near_miss_list { NearMissList }
import ./order_form { OrderForm }
import ./set_list { SetList }
import ./stock_map { StockMap }

pub view SearchScreen() {
  <div class="bench">
    <div class="asked"><OrderForm/></div>
    <section class="card overview">
      <Headline/>
      <StockMap/>
    </section>
    <div class="ranked"><SetList/></div>
    <div class="missed"><NearMissList/></div>
    <HoldDialog/>
  </div>
}

view Headline() {
  count = desk.plan.sets.size
  qualifying = desk.pool.candidates.size.with_noun("module qualifies", "modules qualify")

  <hgroup role="status">
    <h2 class="headline">
      <strong class.none={count == 0}>{count.with_noun("full set", "full sets")}</strong>
      " of {desk.order.size} × {desk.order.model.label}"
    </h2>
    <p class="tally">
      "{qualifying}: {count * desk.order.size} in sets, and {desk.plan.spare.candidates.size} left over."
    </p>
  </hgroup>
}
