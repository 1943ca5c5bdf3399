import icons { Icon }
import ../session

// This takes up room of its own, where Stet's notice would lie over the buttons. A sheet or the
// lock hides the page's, so each draws another.
pub view UnsavedNotice() {
  if session.is_unsaved {
    <p class="unsaved" role="alert">
      <Icon name={icons.triangle_alert}/>"Your changes couldn't be saved."
    </p>
  }
}
