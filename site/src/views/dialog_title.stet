// A dialog's title, which takes the focus as the dialog opens. Otherwise its first button would,
// and then a short screen would scroll past the title, and a key that was still held would press
// it.

pub view DialogTitle(children: view(), ...h2) {<h2 tabindex="-1" autofocus ...>children()</h2>}
