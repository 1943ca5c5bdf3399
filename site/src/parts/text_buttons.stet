import browser
import icons { Icon }
import widgets/toasts
import ./buttons { Button }

action copy_text(text: Text, what: Text) {
  skip if running

  if await Clipboard.write(text) {
    toasts.show("The {what} is copied.", kind: :success)
  } else {
    toasts.show("This browser wouldn't copy it. Save it as a file instead.", kind: :error)
  }
}

// The two ways to get a text off this phone.
pub view TextButtons(text: Str, what: Str, file_name: Str) {
  <div class="across">
    <Button on.tap={copy_text(text, what)}><Icon name={icons.clipboard}/>"Copy as text"</Button>
    <Button on.tap={Files.download(File([text], file_name))}>
      <Icon name={icons.download}/>"Save as a file"
    </Button>
  </div>
}
