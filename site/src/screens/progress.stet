// How the four headings have gone, overall and for each character, and which parts give trouble.
import extra/data_table
import widgets/dialog
import ../review/fault { Aspect }
import ../state/drill
import ../state/learner
import ../state/library
import ../study/report { Row, rows, totals, troubles }
import ../views/glyph { Glyph }
import ../views/scores { Scores }
import ../views/streak { Streak }
import ./layout { Layout }

view ProgressScreen() at "/progress" in Layout {
  live written = rows(learner.progress, library.all)
  live learned = library.all.count(character => learner.progress.record(character.id).is_learned())

  <title>"Progress"</title>
  <main class="flow">
    <header>
      <hgroup>
        <h1>"Progress"</h1>
        <p>"{@written.size} of {library.all.size} characters written, and {@learned} learned."</p>
      </hgroup>
      if learner.progress.turn > 0 {
        <button on.click={await start_over()}>"Start over"</button>
      }
    </header>
    if @written.is_empty() {
      <div class="empty">
        <p>
          "Once you’ve written a character, its order, direction and shape are each tracked here."
        </p>
        <a class="button primary" href="/">"Write one"</a>
      </div>
    } else {
      <Scores record={totals(learner.progress, library.all)}/>
      <Troubles/>
      <section>
        <h2>"By character"</h2>
        <div class="paper ledger"><RecordTable written={@written}/></div>
      </section>
    }
  </main>
}

fn start_over() {
  detail = "Your marks will be forgotten. Characters that a tutor added will stay."
  if await dialog.confirm(
    "Start over?",
    detail: detail,
    accept: "Forget my marks",
    is_destructive: true,
  ) {
    learner.forget()
    drill.begin_next()
  }
}

view Troubles() {
  live found = troubles(learner.progress, library.all)

  if not @found.is_empty() {
    <section>
      <h2>"Parts to watch"</h2>
      <ul class="tiles troubles">
        for trouble in @found key trouble.family.part {
          family = trouble.family
          <li>
            <a class="tile" href="/characters?part={family.part}">
              <span class="paper">
                <Glyph character={family.simplest} lit={family.simplest.strokes_of(family.part)}/>
              </span>
              <span class="caption">{family.part}</span>
              <span class="caption muted">{trouble.slips.with_noun("mistake", "mistakes")}</span>
            </a>
          </li>
        }
      </ul>
    </section>
  }
}

view RecordTable(written: List<Row>) {
  live columns = [
    data_table.column("meaning", "Character"),
    data_table.column("streak", "From memory"),
    data_table.column("tries", "Tries", numeric: true),
  ] + Aspect.all.map(aspect => data_table.column(aspect.name, aspect.label, numeric: true))
  live table = data_table.table(written, row => row.id, @columns, default_sort: "-tries")

  <data_table.Table table={@table} label="Your record for each character">
    view cell(row, field) {
      text = @table.cell_text(row, field)
      match field {
        "meaning" => <RowLink row={row}/>
        "streak" => <Streak record={learner.progress.record(row.id)}/>
        "tries" => "{text}"
        else => if text.is_empty() {
          "–"
        } else {
          <span class.weak={text != "100"}>"{text}%"</span>
        }
      }
    }
  </data_table.Table>
  <data_table.Footer table={@table}/>
}

view RowLink(row: Row) {
  <a class="row-link" href="/characters/{row.id}">
    if library.find(row.id) is some(character) {
      <span class="sample"><Glyph character={character}/></span>
    }
    {row.meaning}
  </a>
}
