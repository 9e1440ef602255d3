// What the chosen shoot plays, and the buttons that notch, tie or prune it.
import icons { Icon }
import ./gardener
import ./growth { light_at, vigor }
import ./preview
import ./score { reaches_fork }
import ./tree { Bud, Shoot }
import ./wall { Heading }
import ./wording { name_of }

pub view ShootCard() {
  <section class="shoot-card" aria-label="The chosen shoot">
    if gardener.chosen is some(shoot) {
      <h2>{name_of(shoot)}</h2>
      <Facts shoot={shoot}/>
      <Notches shoot={shoot}/>
      <Ties shoot={shoot}/>
      <PruneButton shoot={shoot}/>
    } else {
      <h2>"Tend the tree"</h2>
      <Tips/>
    }
  </section>
}

view Tips() {
  <ul class="tips">
    <li>
      <Icon name={icons.hand}/>
      <span>
        <b>"Drag a shoot"</b>" to tie it. Higher wires sing higher, and steep wood runs faster."
      </span>
    </li>
    <li>
      <Icon name={icons.scissors}/>
      <span><b>"Choose a shoot"</b>" to prune it. A bud below it can wake next season."</span>
    </li>
    <li>
      <Icon name={icons.bell}/>
      <span><b>"Tie one level"</b>" in the light, and in time it bears a pear that rings."</span>
    </li>
  </ul>
}

view Facts(shoot: Shoot) {
  live garden = gardener.garden
  live share = gardener.forecast.new_shoots().count(coming => coming.is_in_branch(shoot))

  <dl class="facts">
    <div>
      <dt>"Enters at"</dt>
      <dd>"{@garden.seconds(reaches_fork(shoot, @garden.motif)).to_fixed(1)} s"</dd>
    </div>
    <div><dt>"Pace"</dt><dd>{shoot.heading().slope.pace}</dd></div>
    <div><dt>"Light"</dt><dd>"{light_at(@garden.tree, shoot.tip())}%"</dd></div>
    <div><dt>"Next vigor"</dt><dd>"{@share} of {vigor(@garden.year)}"</dd></div>
  </dl>
}

view Notches(shoot: Shoot) {
  live garden = gardener.garden

  <HeadingButtons
    class="notches"
    verb="Notch"
    icon={icons.navigation_2}
    pressed={@garden.tree.notches.filter(bud => bud.parent == shoot).map(bud => bud.heading)}
    allowed={Heading.all.filter(heading => @garden.can_notch(Bud { parent: copy shoot, heading }))}
    on.pick={gardener.notch(value)}
  />
}

view Ties(shoot: Shoot) {
  <HeadingButtons
    class="ties"
    verb="Tie"
    icon={icons.arrow_up}
    pressed={[shoot.heading()]}
    allowed={Heading.all.filter(heading => gardener.garden.can_tie(shoot, heading))}
    on.pick={gardener.tie(value)}
  />
}

// A button for each heading. One that would be refused is dimmed, but can be pressed to learn why.
view HeadingButtons(
  verb: Str,
  icon: icons.Drawing,
  pressed: [Heading],
  allowed: [Heading],
  on.pick: Heading,
  ...div,
) {
  <div class="headings" role="group" aria-label={verb} ...>
    <span>{verb}</span>
    for heading in Heading.all {
      <button
        class="icon"
        class.refused={not allowed.has(heading)}
        aria-label="{verb} {heading.label}"
        data-tip="{verb} {heading.label}"
        aria-pressed={pressed.has(heading)}
        on.click={on.pick(heading)}
      >
        <span style.rotate="{(Int(heading) - 2) * 45}deg"><Icon name={icon}/></span>
      </button>
    }
  </div>
}

view PruneButton(shoot: Shoot) {
  live size = gardener.garden.tree.branch(shoot).size

  <button
    class="prune"
    disabled={shoot.is_trunk()}
    on.pointerenter={if not shoot.is_trunk() { preview.consider(:cut) }}
    on.pointerleave={preview.cancel()}
    on.focus={preview.consider(:cut)}
    on.blur={preview.cancel()}
    on.click={
      preview.cancel()
      gardener.prune()
      Window.focus("tree")
    }
  >
    <Icon name={icons.scissors}/>
    if shoot.is_trunk() { "The trunk stays" } else { "Prune {@size.with_noun("shoot", "shoots")}" }
  </button>
}
