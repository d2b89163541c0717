/* It can't be pressed, so it doesn't show that it has the focus. */
h2 { outline: none; }
