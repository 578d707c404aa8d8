// Small pieces that several views use.
import icons { Icon }
import ../rules/formation { Formation, Pose, Stride }

pub view DialogHeader(title: Str, on.close) {
  <header class="dialog-header">
    <h2>{title}</h2>
    <button class="icon ghost" aria-label="Close" on.click={on.close()}>
      <Icon name={icons.x}/>
    </button>
  </header>
}

pub view FormationIcon(formation: Formation) {
  live corners = formation.corners(Pose { x: 0, y: 0, step_x: icon_step(formation), step_y: 0 })

  <svg class="formation" viewBox="-11 -11 22 22" aria-hidden="true">
    <polygon points={@corners.map(it => "{it.x},{it.y}").join(" ")}/>
  </svg>
}

table icon_step(formation: Formation) -> Stride {
  :square                  => 7
  :rectangle or :trapezoid => 4
  :diamond or :kite        => 3
}
