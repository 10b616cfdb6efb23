// Sharing an order by its address. The order is in the fragment, which no server is sent.
import browser
import icons { Icon }
import router
import widgets/dialog { Dialog }
import widgets/toasts
import ./alerts
import ./order_codes
import ./orders { Order }
import ./refusals { Refusal }
import ./shelving

const marker = "order="

// Opens the order that's in the address, if there is one. Returns true if it did.
pub fn follow() -> Bool {
  fragment = router.fragment()
  code = fragment.strip_prefix(marker) else return false

  // With the link out of the address, a reload doesn't open it again.
  if Href.on_this_site(router.url.cut('#').0) is some(plain) { router.replace(plain) }
  shelving.receive(order_in(code)) catch refusal {
    alerts.toast(refusal)
    return false
  }

  true
}

fn order_in(code: Str) -> Order { order_codes.read(code) else fail Refusal.bad_link }

pub view CopyLink(order: Order, ...button) {
  var uncopied: Text? = none

  fn copy_address() {
    address = "{window.origin}{router.url.cut('#').0.cut('?').0}#{marker}{order_codes.write(order)}"
    if await Copier.write(address) is :copied {
      toasts.show("Link copied", kind: :success)
    } else {
      @uncopied = address
    }
  }

  <button ... on.click={await copy_address()}><Icon name={icons.link}/>"Copy link"</button>
  if @uncopied is some(address) {
    <Dialog class="dark" aria-label="The order's link" on.close={@uncopied = none}>
      <label>
        "The link couldn't be copied for you. Here's its address."
        <textarea readonly autofocus value={address}></textarea>
      </label>
      <footer><button on.click={@uncopied = none}>"Done"</button></footer>
    </Dialog>
  }
}

// This is a port so that a test can make it fail.
pub port Copier {
  write(text: Str) within 10s -> copied | refused
}

pub data SystemClipboard {}

pub SystemClipboard is Copier {
  fn write(self, text: Str) -> Copier.write {
    if await Clipboard.write(text) { :copied } else { :refused }
  }
}
