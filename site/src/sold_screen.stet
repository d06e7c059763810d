// The sets that have been sold, with the last sold first.
import ./customer_cards { CustomerCard, CustomerCards }
import ./store

pub view SoldScreen() {
  sales = store.stock.sales

  <CustomerCards
    label="Sold sets"
    state="sold"
    sizes={sales.map(sale => sale.hold.set.members.size)}
  >
    view empty() {
      <p class="empty">"No sets have been sold. When a held set is shipped, sell it from Held."</p>
    }
    for sale in sales.reversed() key sale.hold.number {
      <CustomerCard hold={sale.hold} sold={sale.date}/>
    }
  </CustomerCards>
}
