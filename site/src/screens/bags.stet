// What's in the bags, without emptying them on to a ledge.
import ../parts/allowance { KnotAllowance }
import ../parts/ledger_table { LedgerTable }
import ../parts/rope_button { RopeButton }
import ../rules/length { in_metres }
import ../rules/reach { reach }
import ../session

pub view Bags() {
  live bagged = session.trip.gear.lines_at(:bags)
  live written_off = session.trip.gear.lines_at(:written_off)

  <div class="sections">
    <section class="group">
      <h2 class="caption">"Rope in the bags"</h2>
      for line in @bagged {
        <RopeButton
          line={line}
          detail="reaches {in_metres(reach(line.length, session.trip.allowance))}"
        />
      }
      if @bagged.is_empty() { <p class="hint">"There's none left."</p> }
    </section>
    <LedgerTable gear={session.trip.gear}/>
    if not @written_off.is_empty() {
      <section class="group">
        <h2 class="caption">"Rope written off"</h2>
        for line in @written_off { <RopeButton line={line} detail="written off"/> }
      </section>
    }
    <KnotAllowance/>
  </div>
}
