import ./parts/deepest { DeepestDrop }
import ./session

view Page() {
  <div class="frame dark">
    <DeepestDrop trip={session.trip}/>
  </div>
}
