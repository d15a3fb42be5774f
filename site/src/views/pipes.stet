// The pipes on the map, and the one that's being laid.
import ../drawing/picking { draped }
import ../drawing/projection { path_through, written }
import ../rules/faults { fault_of, has_fault }
import ../rules/geometry { Point }
import ../rules/hydraulics { Bore }
import ../rules/plan { PartId, Pipe }
import ../rules/works { Line, Works }
import ../state/editor { HalfLaid }
import ../state/playback
import ../state/workshop
import ./parts { Readout, drawn_at }
import ./units { dollars, liters }

pub view Pipes() {
  <g>
    for link, line in workshop.works.lines {
      if workshop.plan.pipes.get(line.number) is some(pipe) {
        <LaidPipe line={line} pipe={pipe} is_flowing={is_flowing(link)}/>
      }
    }
  </g>
}

fn is_flowing(link: Size) -> Bool {
  day = playback.today else return false
  day.night.passages[link].liters + day.daytime.passages[link].liters > 0
}

view LaidPipe(line: Line, pipe: Pipe, is_flowing: Bool) {
  live points = draped(workshop.site.terrain, line.spots)
  live path = path_through(@points)
  live is_chosen = editor.selection == :pipe(line.number)
  live is_blocked = line.link.flow.blockage is not none

  <g
    class="pipe"
    class.thick={pipe.bore == Bore.wide}
    class.blocked={@is_blocked}
    class.chosen={@is_chosen}
    data-name={line.name}
  >
    if @is_chosen { <path class="glow" d={@path}/> }
    <path class="casing" d={@path}/>
    <path class="bore" d={@path}/>
    if is_flowing { <path class="flow-marks" d={@path}/> }
    for hump in line.link.flow.humps key hump.top {
      if not pipe.has_valves {
        <path class="air" d={path_through(@points[hump.top..=hump.foot])}/>
      }
      <g transform="translate({written(@points[hump.top])})">
        if pipe.has_valves {
          <path class="valve" d="M0 0V-9M-4 -9H4"/>
        } else {
          <circle class="bubble" r="4.5"/>
        }
      </g>
    }
    <Marker points={@points} is_blocked={@is_blocked}/>
    if @is_chosen {
      for i, bend in pipe.bends key i {
        <circle class="bend" r="6" transform="translate({written(drawn_at(bend))})"/>
      }
    }
  </g>
}

// Halfway along a pipe is an arrow that points downhill, or a warning if nothing can flow.
view Marker(points: [Point], is_blocked: Bool) {
  live (before, after) = (points[points.size / 2 - 1], points[points.size / 2])
  live middle = written((@before + @after) / 2.0)
  live angle = (@after.y - @before.y).atan2(@after.x - @before.x).to_degrees()

  if is_blocked {
    <g class="alarm" transform="translate({@middle})"><circle r="8"/><path d="M0 -4V1M0 4v0.1"/></g>
  } else {
    <path class="arrow" d="M-5 -5.5L6 0L-5 5.5Z" transform="translate({@middle}) rotate({@angle})"/>
  }
}

pub view HalfLaidPipe(half_laid: HalfLaid) {
  live start = workshop.works.part(half_laid.from)?.spot
  live target = if editor.pointed_part is some(id) {
    workshop.works.part(id)?.spot
  } else {
    editor.pointed_spot
  }

  from = @start else return
  to = @target else half_laid.bends.last() else from

  <path
    class="half-laid"
    d={path_through(draped(workshop.site.terrain, [from] + half_laid.bends + [to]))}
  />
  if editor.pointed_part is some(id) and id != half_laid.from {
    <Readout spot={to} text={preview(half_laid, id)}/>
  } else {
    <Readout spot={to} text="{workshop.site.terrain.height(to)} m up"/>
  }
}

// How the pipe would do if it ended here.
fn preview(half_laid: HalfLaid, to: PartId) -> Text {
  var plan = copy workshop.plan
  number = plan.add_pipe(workshop.site, Pipe {
    from: half_laid.from,
    to,
    bends: half_laid.bends,
  }) catch refusal {
    return refusal.message
  }

  works = Works(workshop.site, plan)
  line = works.line(number) else panic("the pipe was just added")
  flow = line.link.flow
  if has_fault(flow) { return "It {fault_of(flow)}" }
  "Carries {liters(flow.capacity)} · {dollars(line.price)}"
}
