// A made-up group to play with, which uses the same split as the server.
import locale
import ../../share/split { Cents }

const names: List<Text> = ["Ada", "Ben", "Cleo", "Dev", "Eve"]
const limits: List<Cents> = [500, 4000, 1500, 5000, 3000]

pub view SplitDemo() {
  var dollars = 95
  live price = @dollars.clamp(10, 160) * 100
  live shares = split.shares(@price, limits)

  <figure class="card stack demo">
    <label>
      <span>"Try a gift that costs " <b>{locale.money_minor(@price, "USD")}</b></span>
      <input type="range" aria-label="Price" min="10" max="160" value={edit @dollars}/>
    </label>
    <ul>
      for i, limit in limits key i {
        <Glass name={names[i]} limit={limit} share={@shares?.get(i)}/>
      }
    </ul>
    <figcaption class="muted">
      if @shares is none {
        "That's more than these limits add up to, so this gift can't be chosen."
      } else {
        "Each glass is as tall as someone's limit. In a real collection you see only your own."
      }
    </figcaption>
  </figure>
}

view Glass(name: Str, limit: Cents, share: Cents?) {
  <li>
    <div class="glass" style.height="{pixels(limit)}px">
      <div class="poured" style.height="{pixels(share else 0)}px"></div>
    </div>
    <strong>
      if share is some(cents) { {locale.money_minor(cents, "USD")} } else { "–" }
    </strong>
    <small class="muted">{name}<br/>"max ${limit / 100}"</small>
  </li>
}

fn pixels(cents: Cents) -> Int { cents * 3 / 100 }
