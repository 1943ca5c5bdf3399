import site
import widgets/dialog
import widgets/toasts
import ./parts/presses { PressGuard }
import ./parts/top_bar { TopBar }
import ./parts/unsaved { UnsavedNotice }
import ./screens/lock { LockButton, LockScreen }
import ./screens/packing { Packing }
import ./screens/summary { Summary }
import ./screens/underground { Underground }
import ./session

// There's no signal in a cave, so the page has to open without one.
const config = site.Config {
  base: "./",
  offline: site.Offline { files: ["icon.png"] },
  install: site.Install {
    name: "Rope Left in the Bags",
    short_name: "Rope Left",
    icon: "icon.png",
    theme_color: "#000000",
  },
}

// Each stage's button is at the foot of its screen, and the next screen is read from the top.
// The notice of a failed save is up there too.
task scroll_to_top {
  restart on session.trip.stage, session.is_unsaved

  Window.scroll_to("frame")
}

view Page() {
  <PressGuard>
    <Frame/>
    <LockScreen/>
    <dialog.ConfirmDialog/>
    <toasts.ToastList/>
  </PressGuard>
}

view Frame() {
  // The key closes any open sheet when another tab changes the trip that it was about.
  <div id="frame" class="frame" key={session.outside_changes}>
    <UnsavedNotice/>
    <TopBar>
      if session.trip.is_underground() { <LockButton/> }
    </TopBar>
    if session.is_unreadable {
      <p class="alarm" role="alert">
        "The saved tally couldn't be read. This is the sample kit, and not yours."
      </p>
    }
    match session.trip.stage {
      :packing => <Packing/>
      :going_down | :coming_out => <Underground/>
      :closed => <Summary/>
    }
  </div>
}
