import browser
import icons { Icon }
import widgets/toasts

pub view CopyLink() {
  <button on.click={await copy_address()}><Icon name={icons.link}/>"Copy link"</button>
  <toasts.ToastList/>
}

fn copy_address() {
  if await Clipboard.write(window.location.href) {
    toasts.show("The link is copied.", kind: :success)
  } else {
    toasts.show("This browser wouldn't copy it. Use the address bar instead.", kind: :error)
  }
}
