// Lets a tutor name a character's parts, and say which strokes each one has.
import icons { Icon }
import widgets/combobox
import ../characters/character { Part }
import ../characters/families { families }
import ../state/library
import ../state/workshop
import ../tutor/draft { part_name }

// `active` is the part that was last touched, whose strokes are picked out on the pad.
pub view PartEditor(edit active: Size?) {
  fn add_part() {
    @active = workshop.draft.parts.size
    workshop.change(it => it.add_part("", []))
  }

  <fieldset class="parts">
    <legend>"Parts"</legend>
    <p class="muted">
      "A mistake in a part brings up the other characters that have one of the same name."
    </p>
    for at, part in workshop.draft.parts key at {
      <div
        class="part paper"
        role="group"
        aria-label="Part {at + 1}"
        on.focusin={@active = at}
        on.pointerenter={@active = at}
      >
        <PartRow index={at} part={part}/>
      </div>
    }
    <div class="row">
      <button
        type="button"
        class="small"
        disabled={workshop.draft.strokes.is_empty()}
        on.click={add_part()}
      >
        <Icon name={icons.plus}/>"Add a part"
      </button>
    </div>
  </fieldset>
}

view PartRow(index: Size, part: Part) {
  live known = families(library.all).map(family => family.part)

  <div class="part-name">
    <combobox.Combobox
      aria-label="Name of part {index + 1}"
      placeholder="Its name, such as tree"
      maxlength="24"
      text={part.name}
      options={@known.filter(name => name.contains(part_name(part.name)))}
      on.input={workshop.change(it => it.rename_part(index, value))}
      on.pick={workshop.change(it => it.rename_part(index, value))}
    >
      view row(name) { "{name}" }
    </combobox.Combobox>
    <button
      type="button"
      class="ghost icon"
      aria-label="Remove part {index + 1}"
      on.click={workshop.change(it => it.remove_part(index))}
    >
      <Icon name={icons.x}/>
    </button>
  </div>
  <div class="chips">
    <span class="muted">"Strokes"</span>
    for stroke in 0..workshop.draft.strokes.size {
      <button
        type="button"
        class="plain chip-button"
        aria-label="Stroke {stroke + 1} in part {index + 1}"
        aria-pressed={part.strokes.has(Size(stroke))}
        on.click={workshop.change(it => it.toggle(index, stroke))}
      >
        "{stroke + 1}"
      </button>
    }
  </div>
}
