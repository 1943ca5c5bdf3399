import ./screens/packing { Packing }

view Page() {
  <div class="frame dark">
    <Packing/>
  </div>
}
