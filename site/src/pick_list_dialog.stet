// The pick list of a set that's held or sold, to read or download.
import browser
import widgets/dialog
import ./pick_list
import ./set_details { SetDetails }
import ./store
import ./warehouse { Hold }

pub view PickListDialog(hold: Hold, on.close) {
  fn download() {
    text = pick_list.as_csv(hold, store.stock.modules)
    Files.download(File([text], "hold-{hold.number}.csv"))
  }

  <dialog.Dialog aria-label="Pick list" class="set-dialog" on.close={on.close()}>
    <div class="tinted">
      <h2>"{hold.set.order.size} × {hold.set.order.model.label} for {hold.customer}"</h2>
      <SetDetails set={hold.set} picks={pick_list.picks(hold.set, store.stock.modules)}/>
      <footer class="row">
        <button class="end" on.click={on.close()}>"Close"</button>
        <button class="primary" autofocus on.click={download()}>"Download CSV"</button>
      </footer>
    </div>
  </dialog.Dialog>
}
