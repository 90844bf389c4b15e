// The title, what's going on, and where all the grains are.
import ./readout { Whereabouts }
import ./session

pub view Heading() {
  <header class="heading">
    <h1>"Sugar Through a Stencil"</h1>
    <p id="status">
      "{session.latest.status}."
      if session.latest.waiting > 0 {
        <span id="waiting">" {session.latest.waiting} waiting."</span>
      }
      if session.latest.is_baker_on_duty {
        <span class="muted">" Touch the cake to take over."</span>
      }
    </p>
    <dl class="ledger" aria-label="Where the grains are">
      for place in Whereabouts.all {
        <div><dt>{place.title}</dt><dd>{session.latest.grains[Int(place)].with_commas()}</dd></div>
      }
    </dl>
  </header>
}
