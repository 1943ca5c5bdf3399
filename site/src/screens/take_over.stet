// Reads another team's handover, and shows what it would do before anything is changed.
import uploads
import ../parts/buttons { Button }
import ../parts/closed_day { Headline }
import ../parts/hold { HoldButton }
import ../parts/sheet { Sheet }
import ../parts/topo { Topo }
import ../rules/handover { Handover, Refusal }
import ../rules/words
import ../session

pub view TakeOverButton() {
  var is_open = false

  <Button on.tap={@is_open = true}>"Take over"</Button>
  if @is_open { <TakeOver on.close={@is_open = false}/> }
}

view TakeOver(on.close) {
  var offer: Handover? = none

  if @offer is some(offer) {
    <OfferSheet offer={offer} on.close={on.close()}/>
  } else {
    <ReadSheet on.read={@offer = value} on.close={on.close()}/>
  }
}

view ReadSheet(on.read: Handover, on.close) {
  var pasted = ""
  var refusal: Refusal? = none

  fn offer_or_refuse(read: fn() -> Handover fails Refusal) {
    offer = read() catch why {
      @refusal = why
      return
    }

    on.read(offer)
  }

  fn read_text(message: Str) { offer_or_refuse(() => handover.read_message(message)) }

  action read_file(file: File) {
    restart if running

    @refusal = none
    contents = await Files.read_bytes(file)
    offer_or_refuse(() => handover.read_file(contents else fail Refusal.not_a_handover))
  }

  <Sheet title="Take over" on.close={on.close()}>
    if @refusal is some(refusal) {
      <p class="alarm" role="alert">{refusal.advice}</p>
    } else {
      <p class="hint">"Open the other team's handover. You'll see it before anything changes."</p>
    }
    <uploads.FileButton
      accept=".txt,text/plain"
      multiple={false}
      on.files={for file in value { read_file(file) }}
    >
      "Choose its file"
    </uploads.FileButton>
    <label>
      "Or paste its text"
      <textarea spellcheck="false" value={edit @pasted} on.input={@refusal = none}></textarea>
    </label>
    <div class="across foot">
      <Button on.tap={on.close()}>"Cancel"</Button>
      <Button class="primary" disabled={@pasted.is_blank()} on.tap={read_text(@pasted)}>
        "Read the text"
      </Button>
    </div>
  </Sheet>
}

view OfferSheet(offer: Handover, on.close) {
  live lost = offer.would_lose(session.days)

  fn take_over() {
    session.take_over(offer)
    on.close()
    Window.scroll_to("frame")
  }

  <Sheet title={words.day_title(offer.latest())} on.close={on.close()}>
    <p>
      "This phone's tally will be replaced, and its logbook too. Your allowance for knots stays."
    </p>
    if not @lost.is_empty() {
      <div class="group alarm lost" role="alert">
        for at, day in reverse @lost key at {
          <p><b>{words.day_title(day.value)}</b>" on this phone will be lost."</p>
        }
      </div>
    }
    <Headline trip={offer.latest()}/>
    <Topo trip={offer.latest()}/>
    <div class="across foot">
      <Button on.tap={on.close()}>"Cancel"</Button>
      <HoldButton label="Take it over" is_primary={true} on.hold={take_over()}/>
    </div>
  </Sheet>
}
