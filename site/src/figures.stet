// The figures, which say where the sugar is.
import ./rules/sugar { Tally }

pub view Figures(tally: Tally) {
  <dl class="figures" aria-label="Where the sugar is">
    <Figure label="Cup" milligrams={tally.cup}/>
    <Figure label="Air" milligrams={tally.air}/>
    <Figure label="Bowl" milligrams={tally.bowl}/>
    <Figure label="Cloud" milligrams={tally.cloud}/>
    <Figure label="Served" milligrams={tally.served}/>
    <Figure label="Poured" milligrams={tally.poured}/>
  </dl>
}

// Nothing is rounded, so the figures on the screen add up exactly.
view Figure(label: Str, milligrams: Int) {
  <div>
    <dt>{label}</dt>
    <dd class="number">"{milligrams / 1000}.{(milligrams % 1000).zero_pad(3)} g"</dd>
  </div>
}
