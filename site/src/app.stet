import widgets/dialog
import widgets/toasts
import ./parts/top_bar { TopBar }
import ./screens/lock { LockButton, LockScreen }
import ./screens/packing { Packing }
import ./screens/summary { Summary }
import ./screens/underground { Underground }
import ./session

// Each stage's button is at the foot of its screen, and the next screen is read from the top.
task scroll_to_top {
  restart on session.trip.stage

  Window.scroll_into_view("top-bar")
}

view Page() {
  // The key closes any open sheet when another tab changes the trip that it was about.
  <div class="frame" key={session.outside_changes}>
    <TopBar>
      if session.trip.is_underground() { <LockButton/> }
    </TopBar>
    match session.trip.stage {
      :packing => <Packing/>
      :going_down | :coming_out => <Underground/>
      :closed => <Summary/>
    }
  </div>
  <LockScreen/>
  <dialog.ConfirmDialog/>
  <toasts.ToastList/>
}
