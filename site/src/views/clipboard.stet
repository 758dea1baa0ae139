import widgets/toasts

// Copies some text and says so. If the browser refuses, it shows the text to be copied by hand.
pub action put(text: Text, confirmation: Text) {
  restart if running

  if await Clipboard.write(text) {
    toasts.show(confirmation, kind: :success)
  } else {
    toasts.show("This browser wouldn't copy it, so here it is: {text}", kind: :error, duration: 0s)
  }
}
