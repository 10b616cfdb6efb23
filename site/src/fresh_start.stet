// Start afresh, which gives the bench nothing, or any order's load as it stands.
import ./gallery { Bay, Bays, EmptyPallet, Gallery, Thumbnail }
import ./game
import ./ledger
import ./load { Load }
import ./order_book

pub view FreshStart(on.close) {
  fn choose(load: Load) {
    game.rework(load)
    on.close()
  }

  <Gallery label="Start afresh" heading="Start afresh" on.close={on.close()}>
    view summary() {
      <p>"Clear the bench, or copy an order's load as it stands. You can undo this."</p>
    }
    <Bays>
      <Bay on.click={choose(Load.empty())}>
        <EmptyPallet/>
        <strong>"Empty pallet"</strong>
      </Bay>
      for order in order_book.all + ledger.own {
        <Bay on.click={choose(ledger.progress.draft(order))}>
          <Thumbnail order={order} load={ledger.progress.draft(order)} is_wrapped={false}/>
          <strong>{order.title}</strong>
        </Bay>
      }
    </Bays>
  </Gallery>
}
