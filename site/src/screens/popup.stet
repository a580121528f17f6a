// The dialog that every popup is drawn in.
import icons { Icon }
import widgets/dialog
import ../navigation

pub view Popup(title: Str, children: view(), ...dialog) {
  <dialog.Dialog class="popup" aria-label={title} on.close={navigation.close_popup()} ...>
    <header>
      <h2>{title}</h2>
      <button class="ghost icon" aria-label="Close" on.click={navigation.close_popup()}>
        <Icon name={icons.x}/>
      </button>
    </header>
    children()
  </dialog.Dialog>
}
