// The painting that the pigment is for. Each order paints one feather, and opens when it's chosen.
import ./game
import ./orders { orders }
import ./record { Medal }
import ./saved_bests

// The tail has three fans, which are drawn from the back. Each holds a run of the orders.
table Fan | first: Size | feathers: Size | reach: F64 | spread: F64 {
  outer   | 11          | 7              | 190.0      | 24.0
  middle  | 5           | 6              | 138.0      | 25.0
  inner   | 0           | 5              | 84.0       | 37.0
}

table medal_words(medal: Medal) -> Str {
  :unfilled => "not filled"
  :filled   => "filled"
  :perfect  => "filled at par"
}

pub view Painting() {
  unfilled = saved_bests.record.count(:unfilled)

  <figure class.finished={unfilled == 0}>
    <svg viewBox="-220 -230 440 302" role="group" aria-label="Choose an order">
      <path class="ground" d="M-150 66 Q0 52 150 66"/>
      for fan in Fan.all {
        for place in 0..fan.feathers {
          angle = (F64(place) - F64(fan.feathers - 1) / 2.0) * fan.spread
          <Feather index={fan.first + place} reach={fan.reach} angle={angle}/>
        }
      }
      <Bird/>
    </svg>
    <figcaption>
      if unfilled == orders.size {
        "Each order paints a feather. Par gilds it."
      } else {
        if unfilled == 0 { "Finished! " }
        "{orders.size - unfilled} of {orders.size} painted, {saved_bests.record.count(:perfect)} gilded"
      }
    </figcaption>
  </figure>
}

// The feathers overlap, so the button is just the eye, though a click anywhere on one will do.
view Feather(index: Size, reach: F64, angle: F64) {
  medal = saved_bests.record.medal(orders[index])

  <g
    class="feather {medal.name}"
    role="presentation"
    transform="rotate({angle}) translate(0 {-reach})"
    on.click={game.open(:feather(index))}
  >
    <title>{orders[index].title}</title>
    <path
      class="vane"
      d="M0 {reach} C-14 70 -36 28 -33 0 S-14 -26 0 -34 C14 -26 30 -28 33 0 S14 70 0 {reach} z"
    />
    <path class="barbs" d="M0 {reach} V20"/>
    for barb in 0..5 {
      <path
        class="barbs"
        d="M{barb * 3 - 26} {14 + barb * 11} L0 {32 + barb * 12} L{26 - barb * 3} {14 + barb * 11}"
      />
    }
    <g
      role="button"
      tabindex="0"
      aria-label="Order {index + 1}"
      aria-description="{orders[index].title}, {medal_words(medal)}"
      aria-current={game.choice == :feather(index)}
      on.keydown.enter={game.open(:feather(index))}
      on.keydown.space.prevent={game.open(:feather(index))}
    >
      <path class="halo" d="M0 -25 C26 -14 26 20 0 21 C-26 20 -26 -14 0 -25 z"/>
      <circle class="eye" r="13.5"/>
      <text transform="rotate({-angle})">"{index + 1}"</text>
    </g>
  </g>
}

view Bird() {
  <g class="bird" aria-hidden="true">
    <path class="legs" d="M-7 38 l-2 22 l-8 2 m8 -2 l5 3 M7 38 l2 22 l8 2 m-8 -2 l-5 3"/>
    <path class="wings" d="M0 -6 C-36 -6 -34 30 -14 42 H14 C34 30 36 -6 0 -6 z"/>
    <path class="beak" d="M10 -42 l13 5 l-13 3 z"/>
    <path
      class="breast"
      d="M-7 -38 C-8 -51 12 -51 12 -38 C12 -31 6 -30 7 -20 C8 -6 20 4 19 22 S8 45 0 45 S-20 38 -19 22 C-18 2 -5 -10 -7 -38 z"
    />
    <path
      class="scales"
      d="M-9 14 q4.5 6 9 0 q4.5 6 9 0 M-13 23 q4.3 6 8.6 0 q4.3 6 8.6 0 q4.3 6 8.6 0 M-9 32 q4.5 6 9 0 q4.5 6 9 0"
    />
    <path class="crest" d="M1 -48 l-9 -8 M1 -48 l-3 -11 M1 -48 l4 -10"/>
    <circle class="gaze" cx="5" cy="-40" r="2.4"/>
  </g>
}
