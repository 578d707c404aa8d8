// Small pieces that several views use.
import icons { Icon }
import ../rules/formation { Formation, Pose, pegs }

pub view DialogHeader(title: Str, on.close) {
  <header class="dialog-header">
    <h2>{title}</h2>
    <button class="icon ghost" aria-label="Close" on.click={on.close()}>
      <Icon name={icons.x}/>
    </button>
  </header>
}

pub view FormationIcon(formation: Formation) {
  live corners = formation.corners(icon_pose(formation))

  <svg class="formation" viewBox="-11 -11 22 22" aria-hidden="true">
    <polygon points={@corners.map(it => "{it.x},{it.y}").join(" ")}/>
  </svg>
}

fn icon_pose(formation: Formation) -> Pose {
  upright = Pose { x: 0, y: 0, step_x: 3, step_y: 0 }
  match formation {
    :square => Pose { ..upright, step_x: 7 }
    :rectangle | :trapezoid => Pose { ..upright, step_x: 4 }
    :diamond | :kite => upright
    :own(_) => {
      (alongs, acrosses) = (
        pegs(formation).map(it => it.along).sorted(),
        pegs(formation).map(it => it.across).sorted(),
      )
      step = 18 / max(alongs[3] - alongs[0], acrosses[3] - acrosses[0])
      Pose {
        x: -(alongs[0] + alongs[3]) * step / 2,
        y: -(acrosses[0] + acrosses[3]) * step / 2,
        step_x: step,
        step_y: 0,
      }
    }
  }
}
