// The history of a problem or a measure, with a form for adding a note to it.
import locale
import widgets/relative_time { RelativeTime }
import ../../src/history { Line }
import ./edit_changes { EditChanges }

pub view History(id: Text, lines: List<Line>) {
  <section class="stack">
    <h2>"History"</h2>
    <form
      class="note-form"
      key={id}
      on.submit={
        await Server.history.add_note(id, form)
        form.reset()
      }
    >
      <div>
        <textarea name="note" rows="1" aria-label="Add a note" placeholder="Add a note"></textarea>
      </div>
      <button>"Add note"</button>
    </form>
    <ol class="history">
      for line in lines {
        <li>
          <p class="what">
            <strong>{line.who}</strong>
            " {line.what}"
            if line.as_of is some(ended) { ", as of {locale.date_time(ended)}" }
          </p>
          <small class="muted"><RelativeTime at={line.at} is_past={true}/></small>
          if not line.note.is_blank() { <p class="note prose">{line.note}</p> }
          <EditChanges changes={line.changes}/>
        </li>
      }
    </ol>
  </section>
}
