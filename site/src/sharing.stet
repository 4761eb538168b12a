// Handing a design on by a link, and opening one.
import browser
import icons { Icon }
import router
import widgets/dialog
import widgets/toasts
import ./design { Design }
import ./hands
import ./lab
import ./link { design_in, fragment_for }
import ./run
import ./studio

// The design in the page's address, which has a tab of its own.
pub var received: Design? = none
var is_link_refused = false

// An address that's pasted over this one, or gone back to, changes without a reload.
task open_link {
  restart on router.fragment()

  @received = design_in(router.fragment())
  @is_link_refused = @received is none and not router.fragment().is_empty()
  if @received is some(design) {
    run.begin(:shared(design))
  } else if @is_link_refused or lab.lesson is :shared(_) {
    run.open_as_usual()
  }
}

pub view LinkNotice() {
  if @is_link_refused {
    <div class="link-notice" role="alert">
      <p>
        <strong>"That link couldn’t be opened."</strong>
        " It’s cut short, can’t be read or breaks a limit. Ask for it again."
      </p>
      <button class="ghost small" on.click={@is_link_refused = false}>"Dismiss"</button>
    </div>
  }
}

// The clipboard is behind a port so that a test can refuse, which a test's browser never does.
pub port Copier {
  write(text: Str) within forever -> copied | refused
}

pub data BrowserCopier {}

pub BrowserCopier is Copier {
  fn write(self, text: Str) -> Copier.write {
    if await Clipboard.write(text) { :copied } else { :refused }
  }
}

pub view CopyLinkButton(design: Design) {
  var uncopied: Text? = none

  action copy_link() {
    skip if running

    address = "{window.location.href.cut('#').0}#{fragment_for(design)}"
    if await Copier.write(address) is :copied {
      toasts.show("The link is copied. It holds the whole design.", kind: :success)
    } else {
      hands.let_go_of_everything()
      @uncopied = address
    }
  }

  <button on.click={copy_link()}><Icon name={icons.link}/>"Copy link"</button>
  if @uncopied is some(address) { <Address address={address} on.close={@uncopied = none}/> }
}

view Address(address: Str, on.close) {
  <dialog.Dialog class="address" aria-labelledby="address-title" on.close={on.close()}>
    <h2 id="address-title">"Copy this address"</h2>
    <p>"The browser wouldn’t copy it for you. All of it is needed."</p>
    <textarea
      readonly
      autofocus
      aria-label="Address"
      value={address}
      on.mount={element.select()}
    ></textarea>
    <button on.click={on.close()}>"Done"</button>
  </dialog.Dialog>
}

action edit_copy(design: Design) {
  skip if running

  hands.let_go_of_everything()
  is_accepted = await dialog.confirm(
    "Replace your design?",
    detail: "A copy of “{design.title}” will take the place of the one in My block.",
    accept: "Replace mine",
    decline: "Keep mine",
    is_destructive: true,
  )
  if not is_accepted { return }
  studio.replace_design(design)
  run.go_to_design()
  Window.focus("try-it")
}

pub view EditCopyButton(design: Design) {
  <button on.click={edit_copy(design)}><Icon name={icons.pencil_ruler}/>"Edit a copy"</button>
}
