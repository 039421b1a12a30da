// One character: how it's written, how it has gone, and what shares its parts.
import icons { Icon }
import router
import ../characters/character { Character }
import ../review/stroke_kind { kind_of }
import ../state/drill
import ../state/learner
import ../state/library
import ../state/starring
import ../study/reminders { relatives }
import ../views/glyph { Demonstration, path_of }
import ../views/scores { Scores }
import ../views/tile { Tiles }
import ./layout { Layout, NotFound }

view CharacterScreen(id: Text) at "/characters/{id}" in Layout {
  if library.find(id) is some(character) {
    <title>"The character for “{character.meaning}”"</title>
    <main class="flow">
      <Introduction character={character}/>
      <Steps character={character}/>
      if learner.progress.record(id).tries() > 0 {
        <section><h2>"Your record"</h2><Scores record={learner.progress.record(id)}/></section>
      }
      for part in character.part_names() {
        others = relatives(library.all, character, part)
        if others.is_empty() { continue }
        <section><h2>"Also with “{part}”"</h2><Tiles characters={others} part={part}/></section>
      }
    </main>
  } else {
    <NotFound what="character"/>
  }
}

view Introduction(character: Character) {
  var replays = 0

  <div class="introduction">
    <div class="paper"><Demonstration key={@replays} character={character}/></div>
    <div class="stack">
      <p class="eyebrow">{character.strokes.size.with_noun("stroke", "strokes")}</p>
      <h1>{character.meaning}</h1>
      <p class="reading">{character.reading}</p>
      <div class="row">
        <button
          class="primary"
          on.click={
            drill.turn.practice(character)
            router.push("/")
          }
        >
          <Icon name={icons.pen_line}/>"Write it"
        </button>
        <button on.click={@replays += 1}>"Replay"</button>
        <StarSwitch id={character.id}/>
      </div>
    </div>
  </div>
}

view StarSwitch(id: Str) {
  <label class="star-switch">
    <input
      type="checkbox"
      role="switch"
      checked={starring.is_starred(id)}
      on.change={starring.set_star(id, checked)}
    />
    "Star"
  </label>
}

// A frame for each stroke, with a dot where the pen comes down.
view Steps(character: Character) {
  <section>
    <h2>"Stroke by stroke"</h2>
    <ol class="tiles steps">
      for at, stroke in character.strokes key at {
        <li class="tile">
          <span class="paper">
            <svg class="square" viewBox="0 0 1000 1000" aria-hidden="true">
              for i, line in character.strokes[..at] key i { <path class="ink" d={path_of(line)}/> }
              <path class="ink lit" d={path_of(stroke)}/>
              <circle class="pen-down" cx={stroke[0].x} cy={stroke[0].y} r="48"/>
            </svg>
          </span>
          <span class="caption">"{at + 1}. {kind_of(character.strokes, at).label}"</span>
        </li>
      }
    </ol>
  </section>
}
