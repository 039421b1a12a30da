// Lets a tutor name a character's parts, and say which strokes each one has.
import icons { Icon }
import widgets/combobox
import ../characters/character { Part }
import ../characters/families { families }
import ../state/library
import ../state/workshop
import ../tutor/draft { part_name }
import ../tutor/recognition { suggested_parts }

// `active` is the part that was last touched, whose strokes are picked out on the pad.
pub view PartEditor(edit active: Size?) {
  // These are apart from the rest of the draft, so that typing a meaning doesn't start a search.
  live strokes = workshop.draft.strokes
  live parts = workshop.draft.parts
  live suggestions = suggested_parts(@strokes, @parts, library.all)

  fn add_part(name: Str, its_strokes: [Size]) {
    @active = workshop.draft.parts.size
    workshop.change(it => it.add_part(name, its_strokes))
  }

  <fieldset class="parts">
    <legend>"Parts"</legend>
    <p class="muted">
      "A mistake in a part brings up the other characters that have one of the same name."
    </p>
    for at, part in workshop.draft.parts key at {
      <div
        class="part paper"
        role="group"
        aria-label="Part {at + 1}"
        on.focusin={@active = at}
        on.pointerenter={@active = at}
      >
        <PartRow index={at} part={part}/>
      </div>
    }
    <div class="row">
      for part in @suggestions key part.strokes[0] {
        <button type="button" class="small suggestion" on.click={add_part(part.name, part.strokes)}>
          <Icon name={icons.sparkles}/>
          "Strokes {part.strokes[0] + 1}–{part.strokes[0] + part.strokes.size} are “{part.name}”"
        </button>
      }
      <button
        type="button"
        class="small"
        disabled={workshop.draft.strokes.is_empty()}
        on.click={add_part("", [])}
      >
        <Icon name={icons.plus}/>"Add a part"
      </button>
    </div>
  </fieldset>
}

view PartRow(index: Size, part: Part) {
  live known = families(library.all).map(family => family.part)
  live typed = part_name(part.name)

  // Once a name is complete, the list closes, since it would cover the strokes.
  live options = if @known.has(@typed) { [] } else { @known.filter(name => name.contains(@typed)) }

  <div class="part-name">
    <combobox.Combobox
      aria-label="Name of part {index + 1}"
      placeholder="Its name, such as tree"
      maxlength="24"
      text={part.name}
      options={@options}
      no_options=""
      on.input={workshop.change(it => it.rename_part(index, value))}
      on.pick={workshop.change(it => it.rename_part(index, value))}
    >
      view row(name) { "{name}" }
    </combobox.Combobox>
    <button
      type="button"
      class="ghost icon"
      aria-label="Remove part {index + 1}"
      on.click={workshop.change(it => it.remove_part(index))}
    >
      <Icon name={icons.x}/>
    </button>
  </div>
  <div class="chips">
    <span class="muted">"Strokes"</span>
    for stroke in 0..workshop.draft.strokes.size {
      <button
        type="button"
        class="plain chip-button"
        aria-label="Stroke {stroke + 1} in part {index + 1}"
        aria-pressed={part.strokes.has(Size(stroke))}
        on.click={workshop.change(it => it.toggle(index, stroke))}
      >
        "{stroke + 1}"
      </button>
    }
  </div>
}
