// Showing a code, and copying it or its link.
import browser
import icons { Icon }
import widgets/toasts

// The page opens the barrel at whatever code follows the # in its address.
fn link_to(written: Str) -> Text { "{browser.window.location.href.cut('#').0}#{written}" }

const cannot_copy = "This browser won’t copy it, so select the code instead."

pub view CodeToSend(written: Str) {
  var notice = ""

  fn copy_text(take text: Text, what: Literal) {
    is_copied = await Clipboard.write(text)
    @notice = if is_copied { "The {what} is copied." } else { cannot_copy }
  }

  <p class="code written">{written}</p>
  <div class="row">
    <button class="primary" on.click={await copy_text(written, "code")}>
      <Icon name={icons.copy_icon}/>"Copy code"
    </button>
    <button on.click={await copy_text(link_to(written), "link")}>
      <Icon name={icons.link}/>"Copy link"
    </button>
    <span class="aside" role="status">{@notice}</span>
  </div>
}

pub view CopyLinks(codes: [Text]) {
  var notice = ""

  fn copy_links() {
    is_copied = await Clipboard.write(codes.map(written => link_to(written)).join("\n"))
    @notice = if is_copied {
      "Copied {codes.size.with_noun("link", "links")}."
    } else {
      cannot_copy
    }
  }

  <div class="row">
    <button class="primary" on.click={await copy_links()}>
      <Icon name={icons.link}/>"Copy all links"
    </button>
    <span class="aside" role="status">{@notice}</span>
  </div>
}

pub view LoggedCode(written: Str) {
  <span class="logged">
    <span class="code">{written}</span>
    <button
      class="ghost icon small"
      aria-label="Copy {written}"
      title="Copy code"
      on.click={await copy_code(written)}
    >
      <Icon name={icons.copy_icon}/>
    </button>
  </span>
}

fn copy_code(take written: Text) {
  if await Clipboard.write(written) {
    toasts.show("The code is copied.", kind: :success)
  } else {
    toasts.show(cannot_copy, kind: :warning)
  }
}
