// On the surface: what goes in the bags.
import icons { Icon }
import ../parts/allowance { KnotAllowance }
import ../parts/buttons { Button }
import ../parts/deepest { DeepestDrop }
import ../parts/hold { HoldStep }
import ../parts/keypad { KeypadSheet }
import ../parts/more_below { MoreBelow }
import ../parts/readiness { Readiness }
import ../parts/rope_tag { RopeTag }
import ../parts/topo { Topo }
import ../rules/entry
import ../rules/gear { Kind }
import ../rules/rope { Colour }
import ../rules/step { PackedCount }
import ../session
import ./cave_name { CaveName }
import ./logbook { LogbookButton }
import ./take_over { TakeOverButton }

pub view Packing() {
  <main class="screen">
    <div class="group">
      <CaveName/>
      <Readiness/>
      // On a later day, the top of the list of what's in the cave needs this room.
      if session.trip.day == 1 {
        <p class="hint">
          "Match this to what's in your bags. Then tally it on to each pitch, "
          "and count it back out."
        </p>
      }
    </div>
    <DeepestDrop trip={session.trip}/>
    <Ropes/>
    <section class="group">
      <h2 class="caption">"Hardware going down"</h2>
      <div class="across">
        for kind in Kind.all { <Hardware kind={kind}/> }
      </div>
    </section>
    if session.trip.day > 1 { <AlreadyRigged/> }
    <div class="actions pinned">
      <LogbookButton/>
      <TakeOverButton/>
      <HoldStep label="Go underground" step={:go_down} is_primary={true}/>
    </div>
  </main>
}

view AlreadyRigged() {
  <section class="group">
    <h2 class="caption">"Already in the cave"</h2>
    <Topo trip={session.trip}/>
  </section>
  <MoreBelow>
    <HoldStep label="Start another cave" step={:change_cave}/>
    <p class="hint">"That keeps the bags, and forgets these pitches and what's hanging on them."</p>
  </MoreBelow>
}

view Ropes() {
  var is_adding = false

  <section class="group">
    <h2 class="caption">"Rope going down"</h2>
    <ul class="packed" tabindex="-1">
      for line in session.trip.gear.lines_at(:bags) {
        <li>
          <RopeTag colour={line.colour}>{line.name()}</RopeTag>
          <Button
            aria-label="Unpack {line.name()}"
            on.tap={session.record(:unpack_rope(line.id.rope))}
          >
            <Icon name={icons.x}/>
          </Button>
        </li>
      }
    </ul>
    <div class="across rope-settings">
      <Button on.tap={@is_adding = true}><Icon name={icons.plus}/>"Pack a rope"</Button>
      <KnotAllowance/>
    </div>
  </section>
  if @is_adding { <NewRopeSheet on.close={@is_adding = false}/> }
}

fn unused_colour() -> Colour {
  used = session.trip.gear.ropes.map(rope => rope.colour)
  Colour.all.first_where(colour => not used.has(colour)) else :white
}

view NewRopeSheet(on.close) {
  var typed = ""
  var colour = unused_colour()
  live length = entry.length_of(@typed)

  <KeypadSheet
    title="Pack a rope"
    typed={edit @typed}
    accept="Pack {@colour.name}"
    can_accept={@length is not none}
    on.accept={session.record(:pack_rope(@colour, @length else return))}
    on.close={on.close()}
  >
    <div class="colours" role="group" aria-label="Colour">
      for choice in Colour.all {
        <Button
          aria-pressed={choice == @colour}
          style.color={choice.paint}
          on.tap={@colour = choice}
        >
          {choice.label}
        </Button>
      }
    </div>
  </KeypadSheet>
}

view Hardware(kind: Kind) {
  var is_editing = false
  live count = session.trip.gear.count(kind, :bags)

  <Button class="numeral" on.tap={@is_editing = true}>
    <b>"{@count}"</b>
    <span class="caption">{kind.title}</span>
  </Button>
  if @is_editing { <CountSheet kind={kind} on.close={@is_editing = false}/> }
}

view CountSheet(kind: Kind, on.close) {
  var typed = ""
  live count: PackedCount? = if @typed.to_int() is some(number) {
    PackedCount.of(number)
  } else {
    none
  }

  <KeypadSheet
    title="How many {kind.many}?"
    typed={edit @typed}
    accept="Set"
    can_accept={@count is not none}
    is_length={false}
    on.accept={session.record(:pack_hardware(kind, @count else return))}
    on.close={on.close()}
  >
    <p class="outcome">"Count all that are in the bags, and none that are already in the cave."</p>
  </KeypadSheet>
}
