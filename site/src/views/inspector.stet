// The facts about whatever is selected, and its settings.
import icons { Icon }
import ../rules/geometry { compass_name }
import ../rules/harvest { Mesh, catch_of, shares_of }
import ../rules/plan { Item, PartId, Tank, TankSize, turning_step }
import ../rules/weather { Night }
import ../rules/works { Part }
import ../state/editor
import ../state/workshop
import ./pipe_facts { PipeFacts }
import ./units { dollars, liters, percent }

pub view Inspector(item: Item) {
  <section class="sheet inspector" aria-label="Selection" tabindex="-1">
    match item {
      :part(id) => if workshop.works.part(id) is some(part) { <PartFacts part={part}/> }
      :pipe(number) => if workshop.works.line(number) is some(line)
          and workshop.plan.pipes.get(number) is some(pipe) {
        <Heading
          name={line.name}
          detail="{line.link.profile.length} m long · {dollars(line.price)}"
        />
        <PipeFacts line={line} pipe={pipe}/>
      }
    }
  </section>
}

view Heading(name: Str, detail: Str, is_removable: Bool = true) {
  <header>
    <hgroup><h2>{name}</h2><p class="muted detail">{detail}</p></hgroup>
    if is_removable {
      <button
        class="ghost icon"
        aria-label="Remove"
        data-tip="Remove"
        on.click={editor.remove_selected()}
      >
        <Icon name={icons.trash_2}/>
      </button>
    }
    <button
      class="ghost icon"
      aria-label="Deselect"
      data-tip="Deselect"
      on.click={editor.select(none)}
    >
      <Icon name={icons.x}/>
    </button>
  </header>
}

view PartFacts(part: Part) {
  live detail = "{part.node.height} m up · {dollars(part.price)}"

  match part.id {
    :net(number) => {
      <Heading name={part.name} detail={@detail}/>
      if workshop.plan.nets.get(number) is some(net) { <NetFacts net={net}/> }
    }
    :tank(number) => {
      <Heading name={part.name} detail={@detail}/>
      if workshop.plan.tanks.get(number) is some(tank) { <TankFacts number={number} tank={tank}/> }
    }
    :tap(_) => {
      <Heading name={part.name} detail="{part.node.height} m up" is_removable={false}/>
      <p>"People draw " <strong>{liters(part.node.needs())}</strong> " a day from this tap."</p>
    }
  }
  <JoinedPipes id={part.id}/>
}

// On the map, a pipe can be too short to click, or lie under another.
view JoinedPipes(id: PartId) {
  live lines = workshop.works.lines.filter(line => workshop.plan.pipes[line.number].touches(id))

  if not @lines.is_empty() {
    <div class="joined" role="group" aria-label="Its pipes">
      for line in @lines {
        <button class="small" on.click={editor.select(Item.pipe(line.number))}>{line.name}</button>
      }
    </div>
  }
}

view NetFacts(net: Mesh) {
  live wind = workshop.site.wind
  live nets = workshop.plan.nets.values()
  live shares = shares_of(net, @nets, workshop.site.terrain, @wind)
  live caught = catch_of(net, @nets, workshop.site.terrain, Night { fog: :thick, wind: @wind })

  <p class="catch">
    "Combs " <strong>{liters(@caught.liters)}</strong> " from a night of thick fog."
  </p>
  <dl class="shares">
    <Share label="High in the fog" share={@shares.height}/>
    <Share label="Open to the wind" share={@shares.exposure}/>
    <Share label="Facing the wind" share={@shares.aim}/>
    <Share label="Clear of wakes" share={@shares.unrobbed}/>
  </dl>
  <div class="turning">
    <button class="icon" aria-label="Turn left" on.click={editor.turn_net(-turning_step)}>
      <Icon name={icons.rotate_ccw}/>
    </button>
    <p>
      "Faces {compass_name(net.facing)}, {net.facing}°"
      <small class="muted">"The wind is from {compass_name(@wind)}, {@wind}°"</small>
    </p>
    <button class="icon" aria-label="Turn right" on.click={editor.turn_net(turning_step)}>
      <Icon name={icons.rotate_cw}/>
    </button>
  </div>
}

view Share(label: Str, share: F64) {
  <dt>{label}</dt>
  <dd>
    <div class="gauge" class.poor={share < 0.75}><div style.width="{share * 100.0}%"></div></div>
    {percent(share)}
  </dd>
}

view TankFacts(number: Size, tank: Tank) {
  live days = F64(tank.size.liters) / F64(workshop.site.daily_need())

  <p class="lasting">
    "When it's full, it holds "
    <strong>"{@days.to_fixed(1)} days"</strong>
    " of the village's water."
  </p>
  <div class="sizes" role="group" aria-label="Size">
    for size in TankSize.all {
      <button
        aria-label={liters(size.liters)}
        aria-pressed={size == tank.size}
        on.click={editor.resize_tank(number, size)}
      >
        {liters(size.liters)}
        <small>{dollars(size.price)}</small>
      </button>
    }
  </div>
}
