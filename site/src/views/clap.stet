// A clap that spreads through the drawing in slow motion.
import icons { Icon }
import ../rules/acoustics { speed_of_sound }
import ../rules/hall { Plan }
import ../rules/segment { Point }
import ../rules/wavefront { Flight, flights }
import ./frame { Frame }

const slowdown = 40.0

// How far the sound has come, in meters. It's none when there's no clap.
var traveled: F64? = none

pub live is_clapping = @traveled is not none

pub view ClapButton() {
  <div class="row">
    if @traveled is some(distance) {
      <span class="clock">"{(distance / speed_of_sound * 1000.0).to_fixed(0)} ms"</span>
    }
    <button class="clap-button" on.click={@traveled = if @is_clapping { none } else { 0.0 }}>
      if @is_clapping {
        <Icon name={icons.square}/> "Stop"
      } else {
        <Icon name={icons.play}/> "Watch a clap"
      }
    </button>
  </div>
}

pub view Clap(plan: Plan, speaker: Point, frame: Frame) {
  if @is_clapping {
    <Wavefront plan={plan} speaker={speaker} frame={frame}/>
  }
}

view Wavefront(plan: Plan, speaker: Point, frame: Frame) {
  live all = flights(plan, speaker)
  live farthest = @all.map(flight => flight.to).max_by(to => to.ordered_bits()) else 0.0

  task spread {
    var last_frame = await Window.next_frame()
    loop {
      now = await Window.next_frame()

      // A hidden tab gets no frames, so a long gap counts as a short one.
      seconds = min(now - last_frame, 100.0) / 1000.0
      last_frame = now
      distance = (@traveled else return) + seconds * speed_of_sound / slowdown
      @traveled = if distance < @farthest { distance } else { none }
    }
  }

  <g class="wavefront">
    for bounces in 0..=2 {
      <path class="bounces-{bounces}" d={specks(@all, bounces, @traveled else 0.0, frame)}/>
    }
  </g>
}

// A line of no length with round ends is drawn as a dot.
fn specks(all: [Flight], bounces: Int, distance: F64, frame: Frame) -> Text {
  var dots = ""
  for flight in all {
    if flight.bounces == bounces and flight.position(distance) is some(place) {
      dots.add("M{frame.pair(place.nearest_point())}h0")
    }
  }

  dots
}
