import ../characters/character { Character }
import ../state/learner
import ./glyph { Glyph }
import ./streak { Streak }

// Links to characters' own screens. The strokes of `part` are drawn in red.
pub view Tiles(characters: [Character], part: Str = "") {
  <ul class="tiles">
    for character in characters {
      record = learner.progress.record(character.id)
      <li>
        <a class="tile" href="/characters/{character.id}" aria-label={character.meaning}>
          <span class="paper"><Glyph character={character} lit={character.strokes_of(part)}/></span>
          <span class="caption">{character.meaning}</span>
          if record.tries() > 0 { <Streak record={record}/> }
        </a>
      </li>
    }
  </ul>
}
