// The dialog that every popup is drawn in.
import icons { Icon }
import widgets/dialog
import ../navigation
import ./unsaved { UnsavedWarning }

pub view Popup(title: Str, children: view(), ...dialog) {
  <TitledDialog title={title} on.close={navigation.close_popup()} ...>children()</TitledDialog>
}

pub view TitledDialog(title: Str, on.close, children: view(), ...dialog) {
  <dialog.Dialog class="popup" aria-label={title} on.close={on.close()} ...>
    <header>
      <h2>{title}</h2>
      <button class="ghost icon" aria-label="Close" on.click={on.close()}>
        <Icon name={icons.x}/>
      </button>
    </header>
    // A dialog may hide the page's own warning.
    <UnsavedWarning/>
    children()
  </dialog.Dialog>
}
