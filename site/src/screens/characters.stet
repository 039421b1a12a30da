// Every character, or those that have one part.
import ../characters/families { families }
import ../state/library
import ../views/glyph { Glyph }
import ../views/tile { Tiles }
import ./layout { Layout }

view Characters(edit part: Text = "") at "/characters" in Layout {
  live shown = library.all.filter(character => @part.is_empty() or character.has_part(@part))
  live count = @shown.size.with_noun("character", "characters")

  <title>"Characters"</title>
  <main class="flow">
    <hgroup>
      <h1>"Characters"</h1>
      <p>
        if @part.is_empty() {
          "{@count}. Pick a part to see which ones share it."
        } else {
          "{@count} with the part “{@part}”."
        }
      </p>
    </hgroup>
    <div class="chips" role="group" aria-label="Parts">
      <button class="plain chip-button" aria-pressed={@part.is_empty()} on.click={@part = ""}>
        "All"
      </button>
      for family in families(library.all) {
        <button
          class="plain chip-button"
          aria-label="Part: {family.part}"
          aria-pressed={@part == family.part}
          on.click={@part = if @part == family.part { "" } else { family.part }}
        >
          <span class="sample">
            <Glyph character={family.simplest} lit={family.simplest.strokes_of(family.part)}/>
          </span>
          {family.part}
        </button>
      }
    </div>
    <Tiles characters={@shown} part={@part}/>
  </main>
}
