import icons { Icon }
import ../characters/character { Character }
import ../state/learner
import ../state/starring
import ./glyph { Glyph }
import ./streak { Streak }

// Links to characters' own screens. The strokes of `part` are drawn in red.
pub view Tiles(characters: [Character], part: Str = "") {
  <ul class="tiles">
    for character in characters {
      record = learner.progress.record(character.id)
      is_starred = starring.is_starred(character.id)
      <li>
        <a
          class="tile"
          href="/characters/{character.id}"
          aria-label={character.meaning}
          aria-description={if is_starred { "Starred" } else { none }}
        >
          <span class="paper"><Glyph character={character} lit={character.strokes_of(part)}/></span>
          <span class="caption">{character.meaning}</span>
          if is_starred {
            <span class="star" role="img" aria-label="Starred"><Icon name={icons.star}/></span>
          }
          if record.tries() > 0 { <Streak record={record}/> }
        </a>
      </li>
    }
  </ul>
}
