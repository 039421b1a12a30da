// How the four headings have gone, overall and for each character and word, and which parts give
// trouble.
import extra/data_table
import widgets/dialog
import ../review/fault { Aspect }
import ../state/drill
import ../state/learner
import ../state/library
import ../state/word_drill
import ../study/record { Record }
import ../study/report { Row, rows, totals, troubles, word_rows }
import ../views/glyph { Glyph }
import ../views/scores { Scores }
import ../views/streak { Streak }
import ../views/word_list { Glyphs }
import ./layout { Layout }

view ProgressScreen() at "/progress" in Layout {
  live written = rows(learner.progress, library.all)
  live learned = library.all.count(character => learner.progress.record(character.id).is_learned())

  <title>"Progress"</title>
  <main class="flow">
    <header>
      <hgroup>
        <h1>"Progress"</h1>
        <p>"{@written.size} of {library.all.size} characters written, and {@learned} learned."</p>
      </hgroup>
      if learner.progress.has_begun() {
        <button on.click={await start_over()}>"Start over"</button>
      }
    </header>
    if @written.is_empty() {
      <div class="empty">
        <p>
          "Once you’ve written a character, its order, direction and shape are each tracked here."
        </p>
        <a class="button primary" href="/">"Write one"</a>
      </div>
    } else {
      <Scores record={totals(learner.progress, library.all)}/>
      <Troubles/>
      <section>
        <h2>"By character"</h2>
        <RecordTable written={@written} heading="Character" label="Your record for each character">
          view name(row) { <RowLink row={row}/> }
        </RecordTable>
      </section>
    }
    <WordRecords/>
  </main>
}

fn start_over() {
  detail = "Your marks will be forgotten. Characters and words that a tutor added will stay."
  if await dialog.confirm(
    "Start over?",
    detail: detail,
    accept: "Forget my marks",
    is_destructive: true,
  ) {
    learner.forget()
    drill.turn.begin_next()
    word_drill.turn.begin_next()
  }
}

view Troubles() {
  live found = troubles(learner.progress, library.all)

  if not @found.is_empty() {
    <section>
      <h2>"Parts to watch"</h2>
      <ul class="tiles troubles">
        for trouble in @found key trouble.family.part {
          family = trouble.family
          <li>
            <a class="tile" href="/characters?part={family.part}">
              <span class="paper">
                <Glyph character={family.simplest} lit={family.simplest.strokes_of(family.part)}/>
              </span>
              <span class="caption">{family.part}</span>
              <span class="caption muted">{trouble.slips.with_noun("mistake", "mistakes")}</span>
            </a>
          </li>
        }
      </ul>
    </section>
  }
}

view WordRecords() {
  live written = word_rows(learner.progress, library.words)
  live learned = library.words.count(word => learner.progress.words.record(word.id).is_learned())

  if not @written.is_empty() {
    <section class="words">
      <h2>"By word"</h2>
      <p class="muted">
        "{@written.size} of {library.words.size} words written, and {@learned} learned."
      </p>
      <RecordTable written={@written} heading="Word" label="Your record for each word">
        view name(row) {
          <span class="row-name">
            if library.find_word(row.id) is some(word) { <Glyphs characters={word.characters}/> }
            {row.meaning}
          </span>
        }
      </RecordTable>
    </section>
  }
}

// `name` draws a row's first cell, which is under `heading`.
view RecordTable(written: List<Row>, heading: Str, label: Str, name: view(Row)) {
  live columns = [
    data_table.column("meaning", heading),
    data_table.column("streak", "From memory"),
    data_table.column("tries", "Tries", numeric: true),
  ] + Aspect.all.map(aspect => data_table.column(aspect.name, aspect.label, numeric: true))
  live table = data_table.table(written, row => row.id, @columns, default_sort: "-tries")

  <div class="paper ledger">
    <data_table.Table table={@table} label={label}>
      view cell(row, field) {
        text = @table.cell_text(row, field)
        match field {
          "meaning" => name(row)
          "streak" => <Streak record={Record { streak: row.streak }}/>
          "tries" => "{text}"
          else => if text.is_empty() {
            "–"
          } else {
            <span class.weak={text != "100"}>"{text}%"</span>
          }
        }
      }
    </data_table.Table>
    <data_table.Footer table={@table}/>
  </div>
}

view RowLink(row: Row) {
  <a class="row-link" href="/characters/{row.id}">
    if library.find(row.id) is some(character) {
      <span class="sample"><Glyph character={character}/></span>
    }
    {row.meaning}
  </a>
}
