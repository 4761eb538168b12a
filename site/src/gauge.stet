// The rule of growth, as it stands at one crack's tip.
import ./fracture { in_whole_units }
import ./lab

// The stress that fills a bar, in thousandths.
const full_scale = 250_000

pub view Gauge() {
  live opening = lab.report.opening

  <section
    class="gauge"
    class.growing={@opening is some(way) and way.ease() > 0}
    aria-label="At the tip"
  >
    <h2>
      "At the crack’s tip"
      <span>
        match @opening {
          none if not lab.report.activity.is_holdup() => "nothing to measure"
          some(way) if way.ease() > 0 => "it grows"
          else => "the gelatin holds"
        }
      </span>
    </h2>
    <Reading name="Stress" amount={@opening.map(way => Int(way.stress))}/>
    <Reading name="Strength" amount={@opening.map(way => Int(way.strength))}/>
  </section>
}

view Reading(name: Str, amount: Int?) {
  <div class="reading">
    <span>{name}</span>
    <div class="bar">
      <div style.width="{(100 * (amount else 0) / full_scale).clamp(0, 100)}%"></div>
    </div>
    <b>
      if amount is some(thousandths) { "{in_whole_units(thousandths)}" } else { "–" }
    </b>
  </div>
}
