// What a visitor sees: what the association does, a yoke to play with, and the way in.
import icons { Icon }
import ../../share/chart { Chart }
import ../../share/sizing { Gauge, Measurements }
import ./sign_in { SignInForm }
import ./wording { cm }
import ./yoke { YokeRing }

const sample_chart = Chart.from_picture("""
  ........ o.o.o.o. oooooooo ooooxooo oooxxxoo ooxx#xxo oxx###xx xx##o##x x##ooo## ##ooooo#
  #ooooooo oooooooo xoxoxoxo oooooooo oooo#ooo ooo###oo .oo###oo ..oo#oo. ...ooo.. x..ooo..
  ....o... ....o... ........ o.......
  """)

const sample_wish = Measurements { chest: 96, looseness: 8 }

pub view Welcome() {
  <main class="welcome">
    <div class="stack">
      <p class="brand with-icon"><Icon name={icons.volleyball}/>"Hand-knitted in Iceland"</p>
      <h1>"A yoke that fits"</h1>
      <p class="lead">
        "The pattern round a sweater's shoulders has to repeat a whole number of times, and no two knitters make the same stitch. So we show you the sizes that your own knitter can really make, and you choose one before she casts on."
      </p>
      <SignInForm/>
    </div>
    <Demonstration/>
  </main>
}

view Demonstration() {
  var stitches = 18
  live gauge = Gauge.units(@stitches * 10)
  live sizes = sizing.offered(sample_wish, @gauge, sample_chart.repeat)

  <figure>
    <YokeRing chart={sample_chart} colorway={:fjord} repeats={@sizes[0].repeats}/>
    <figcaption class="stack">
      <label>
        "If your knitter makes {wording.gauge(@gauge)}…"
        <input
          type="range"
          aria-label="A knitter's gauge"
          min="12"
          max="24"
          value={edit @stitches}
        />
      </label>
      <p>
        "…a wish for {cm(sample_wish.wish())} can be knitted as "
        <strong>{wording.either(@sizes)}</strong>
        ", with {@sizes.map(fit => "{fit.repeats}").join(" or ")} repeats."
      </p>
    </figcaption>
  </figure>
}
