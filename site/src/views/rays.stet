// The paths of sound in the drawing.
import ../rules/obstruction { Blocked }
import ../rules/reflection { Reflection }
import ../rules/segment { Point }
import ../rules/survey { SurveyRow }
import ../rules/verdict { Limits }
import ./frame { Frame }

fn corners(path: Reflection) -> List<Point> {
  [path.speaker] + path.contacts().map(contact => contact.point) + [path.ear]
}

// Every path that helps a row or echoes in it, drawn faintly.
pub view Coverage(rows: [SurveyRow], limits: Limits, frame: Frame) {
  <g class="coverage">
    for row in rows {
      for i, path in row.heard key i {
        effect = limits.effect_of(path)
        if effect.matters() {
          <polyline class="ray {effect.name}" points={frame.points(corners(path))}/>
        }
      }
    }
  </g>
}

// All that reaches one row, and the paths that would have mattered to it but are blocked.
pub view Paths(row: SurveyRow, speaker: Point, limits: Limits, frame: Frame) {
  <g class="paths">
    for i, blocked in row.losses(limits) key i { <BlockedPath blocked={blocked} frame={frame}/> }
    if row.hidden_by is none {
      <polyline class="direct" points={frame.points([speaker, row.ear])}/>
    }
    for i, path in row.heard key i {
      <polyline class="ray {limits.effect_of(path).name}" points={frame.points(corners(path))}/>
    }
  </g>
}

view BlockedPath(blocked: Blocked, frame: Frame) {
  live stop = blocked.stop.place.nearest_point()

  <polyline
    class="blocked"
    points={frame.points(corners(blocked.path)[..blocked.clear_legs + 1] + [@stop])}
  />
  <path class="stop" d="M {frame.pair(@stop)} m -4 -4 l 8 8 m 0 -8 l -8 8"/>
}
