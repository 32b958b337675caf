// Asks what one gauge read. Its scale is shown again, so the answer tests reading and not memory.
import ../drill
import ../rules/amount { show }
import ../rules/gauge { Gauge }
import ../screens
import ./dial { Dial }

type Typed = Decimal(2)

pub view Question(gauge: Gauge) {
  var typed: Typed? = none
  var is_refused = false

  fn submit() {
    @is_refused = true
    number = @typed else return
    amount = gauge.instrument.on_scale(number.units) else return
    drill.answer(amount)
  }

  // The buttons stick to the foot of a short screen, over whatever part of the form is there.
  task come_into_view {
    run while screens.shows_drill
    restart on @is_refused

    Window.scroll_into_view("question")
  }

  instrument = gauge.instrument

  <h2>"What did {instrument.label} read?"</h2>
  <form id="question" on.submit={submit()}>
    <div class="close-up">
      <Dial gauge={gauge} guide={drill.conditions.guide()} has_needle={false}/>
    </div>
    <div class="entry">
      <label for="reading">
        if instrument.unit.is_empty() { "Reading" } else { "Reading, in {instrument.unit}" }
      </label>
      <input
        id="reading"
        inputmode="decimal"
        autocomplete="off"
        autofocus={screens.shows_drill}
        value={edit @typed}
        on.input={@is_refused = false}
      />
      if @is_refused {
        <small class="danger" role="alert">
          "Enter a number from {show(instrument.start)} to {show(instrument.end())}."
        </small>
      } else {
        <small>"The needle was exactly on a tick."</small>
      }
    </div>
    <div class="dock">
      <button type="button" on.click={drill.proceed()}>"I didn't read it"</button>
      <button class="primary">"Check"</button>
    </div>
  </form>
}
