// A dialog's title, which takes the focus as the dialog opens. If its first button took it, a short
// screen would scroll past the title, and a key that was still held would press that button.

pub view DialogTitle(children: view(), ...h2) {<h2 tabindex="-1" autofocus ...>children()</h2>}
