// Sending a canyon as a link, and opening one. It's all after the #, which no server is sent.
import browser
import icons { Icon }
import widgets/dialog { Dialog }
import widgets/toasts
import ./rules/link { Parcel }
import ./saves
import ./shelf
import ./workshop

// A link may be pasted over the address of a page that's already open.
task watch_address {
  loop {
    open_link()
    await Window.wait_for(["hashchange"])
  }
}

fn open_link() {
  address = window.location.href
  (page_alone, some(held)) = address.cut('#') else return

  // Otherwise a reload would open it again, even after the canyon was deleted.
  window.history.replace_state(none, "", page_alone)
  if link.open(held) is some(parcel) {
    shelf.open_added(saves.receive(parcel))
  } else {
    toasts.show("That link isn't a canyon that can be won.", kind: :warning, duration: 0s)
  }
}

pub view CopyLink() {
  var uncopied: Text? = none

  action copy_link() {
    skip if running

    held = link.pack(Parcel { design: workshop.design, rig: workshop.built })
    address = "{window.origin}{window.location.pathname}#{held}"
    if await Clipboard.write(address) {
      toasts.show("The link is copied. Send it to a friend.", kind: :success)
    } else {
      @uncopied = address
    }
  }

  <button class="primary" on.click={copy_link()}><Icon name={icons.link}/>"Copy link"</button>
  if @uncopied is some(address) {
    <Dialog aria-label="Copy the link by hand" on.close={@uncopied = none}>
      <div class="stack">
        <label>
          "This browser wouldn't copy the link, so please copy it from here."
          <input readonly autofocus value={address} on.mount={element.select()}/>
        </label>
        <button on.click={@uncopied = none}>"Close"</button>
      </div>
    </Dialog>
  }
}
