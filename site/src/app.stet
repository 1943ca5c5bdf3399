import widgets/dialog
import ./parts/top_bar { TopBar }
import ./screens/packing { Packing }
import ./screens/underground { Underground }
import ./session

view Page() {
  // The key closes any open sheet when another tab changes the trip that it was about.
  <div class="frame" key={session.outside_changes}>
    <TopBar/>
    if session.trip.is_underground() { <Underground/> } else { <Packing/> }
  </div>
  <dialog.ConfirmDialog/>
}
