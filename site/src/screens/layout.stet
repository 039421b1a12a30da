// The bar that's on every screen.
import icons { Icon }
import router
import widgets/dialog
import widgets/toasts
import ../characters/catalog { built_in }
import ../views/glyph { Glyph }

live section = router.segments().first() else ""

pub view Layout(children: view()) {
  <div class="shell">
    <header>
      <a class="brand" href="/">
        if built_in.first_where(character => character.id == "正") is some(correct) {
          <span class="seal"><Glyph character={correct}/></span>
        }
        "Kanji Stroke by Stroke"
      </a>
      <nav aria-label="Screens">
        <a href="/" aria-current={current("")}><Icon name={icons.pen_line}/>"Practice"</a>
        <a href="/words" aria-current={current("words")}><Icon name={icons.whole_word}/>"Words"</a>
        <a href="/characters" aria-current={current("characters")}>
          <Icon name={icons.layout_grid}/>"Characters"
        </a>
        <a href="/progress" aria-current={current("progress")}>
          <Icon name={icons.chart_no_axes_column}/>"Progress"
        </a>
        <a href="/tutor" aria-current={current("tutor")}>
          <Icon name={icons.graduation_cap}/>"Tutor"
        </a>
      </nav>
    </header>
    children()
    <dialog.ConfirmDialog/>
    <toasts.ToastList/>
  </div>
}

fn current(name: Str) -> Literal? {
  if @section == name { "page" } else { none }
}

pub view NotFound(what: Str) {
  <title>"Not found"</title>
  <main class="flow">
    <h1>"There’s no such {what}"</h1>
    <p><a href="/characters">"See all the characters"</a></p>
  </main>
}
