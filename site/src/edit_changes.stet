// The fields that an edit changed, each with its whole value before and after.
import locale
import ../../src/edits { Change, Value }

pub view EditChanges(changes: List<Change>) {
  for change in changes {
    if is_long(change.before) or is_long(change.after) {
      <details class="change">
        <summary>
          <span class="field">{change.field}</span> <span class="muted">" (before and after)"</span>
        </summary>
        <Versions change={change}/>
      </details>
    } else {
      <div class="change"><span class="field">{change.field}</span><Versions change={change}/></div>
    }
  }
}

// Whether it would take more than a few lines on a phone.
fn is_long(value: Value) -> Bool {
  value is :text(text) and (text.char_count() > 120 or text.lines().size > 3)
}

view Versions(change: Change) {
  <dl>
    <dt class="muted">"Before"</dt><Version value={change.before}/>
    <dt class="muted">"After"</dt><Version value={change.after}/>
  </dl>
}

view Version(value: Value) {
  <dd class="prose">
    match value {
      :text(text) if text.is_empty() => <em class="muted">"Nothing"</em>
      :text(text) => "{text}"
      :time(some(at)) => "{locale.date_time(at)}"
      :time(none) => <em class="muted">"When it was recorded"</em>
    }
  </dd>
}
