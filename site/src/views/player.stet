// The controls for stepping through the morning, and a sentence on what's happening.
import icons { Icon }
import ../playback
import ../rules/passage { Step, TopUp }
import ../rules/turn { Turn }
import ../rules/water { Flow }
import ./amount { Amount }

pub view Player() {
  turn = playback.turn else return

  <div class="player">
    <div class="controls">
      <button id="play" class="primary small play" on.click={playback.play_or_pause()}>
        if playback.is_playing {
          <Icon name={icons.pause}/>"Pause"
        } else {
          <Icon name={icons.play}/>"Play"
        }
      </button>
      <StepButton label="Step back" to={playback.moment - 1}>
        <Icon name={icons.chevron_left}/>
      </StepButton>
      <input
        type="range"
        aria-label="Moment of the morning"
        min="0"
        max={playback.last_moment}
        value={playback.moment}
        on.input={playback.seek(value)}
      />
      <StepButton label="Step on" to={playback.moment + 1}>
        <Icon name={icons.chevron_right}/>
      </StepButton>
    </div>
    <p class="caption" aria-live={if playback.is_playing { "off" } else { "polite" }}>
      if playback.step.flow is some(flow) {
        <Paddling name={turn.boat.name} step={playback.step} flow={flow}/>
      } else if playback.step.top_up is some(given) {
        <ToppingUp name={turn.boat.name} step={playback.step} given={given}/>
      } else {
        {sailing(turn, playback.step, playback.came_from is none)}
      }
      if playback.step.is_aground(turn.passage.needs) { " " <b class="danger">"It’s aground."</b> }
    </p>
  </div>
}

view StepButton(label: Str, to: Int, children: view()) {
  <button
    class="ghost icon small"
    aria-label={label}
    disabled={to < 0 or to > playback.last_moment}
    on.click={playback.seek(to)}
  >
    children()
  </button>
}

fn sailing(turn: Turn, step: Step, is_first: Bool) -> Text {
  name = turn.boat.name
  if is_first and turn.remedies.any(cure => cure is :run(_)) {
    return "Water has been run down, and {name} sets off."
  }

  if is_first {
    return "{name} sets off {turn.boat.direction.name} the flight."
  }

  match step.place {
    :summit => "{name} is away along the summit."
    :lock(at) => "{name} enters {step.chambers[at].name}."
    :pound(at) => "{name} moves out into {step.basins[at].name}."
    :river => "{name} is away down the river."
  }
}

view Paddling(name: Str, step: Step, flow: Flow) {
  lock = step.chambers[flow.lock].name
  is_filling = flow.paddles == :fill
  reach = if is_filling {
    "from {step.basins.get(flow.lock - 1)?.name else "the summit"}"
  } else {
    "into {step.basins.get(flow.lock)?.name else "the river"}"
  }

  if step.place is :lock(at) and at != flow.lock {
    "{name} waits in {step.chambers[at].name} while {lock} takes "
    <Amount figure={flow.amount}/> " {reach}."
  } else if step.place is :lock(_) {
    if is_filling { "{name} rises as {lock} takes " } else { "{name} drops as {lock} lets " }
    <Amount figure={flow.amount}/> " {reach}."
  } else if flow.stood == (if is_filling { :full } else { :empty }) {
    "{lock} stood {flow.stood.words}, ready for {name}, so no water moves."
  } else {
    "{lock} stood {flow.stood.words}, so setting it for {name} "
    if is_filling { "takes " } else { "lets " }
    <Amount figure={flow.amount}/> " {reach}."
  }
  for at, spill in flow.spills key at {
    if at == 0 { " " } else { ", then " }
    <Amount figure={spill.amount}/>
    if at == 0 { " goes over the weir of " } else { " over that of " }
    {step.basins[spill.pound].name}
    if at == flow.spills.size - 1 { "." }
  }
}

view ToppingUp(name: Str, step: Step, given: TopUp) {
  :lock(at) = step.place else panic("a boat waits for a top-up in a lock")

  "{name} waits in {step.chambers[at].name} while {step.basins[given.pound].name} is topped up with "
  <Amount figure={given.amount}/> "."
}
