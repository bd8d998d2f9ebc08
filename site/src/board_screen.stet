// The board, which ranks the measures that are left over, above those that are still needed.
import icons { Icon }
import locale
import ../../share/phrases { notice_sentence }
import ../../src/board { Board }
import ../../src/owners
import ../../src/summaries { Lingering, Owner, Summary }
import ./badges { StandingBadge }
import ./owner_parts { OwnerName }
import ./shell { Shell }
import ./step_buttons { StepButtons }
import ./step_dialog { Question, StepDialog }

view BoardScreen(edit mine: Bool = false) at "/board" in Shell {
  live whole = await Server.board.current()
  live active = await Server.owners.active()
  live current = Board {
    left_over: @whole.left_over.filter(measure => measure.owner.is_me or not @mine),
    needed: @whole.needed.filter(measure => measure.owner.is_me or not @mine),
  }

  live longest = @current.left_over.first()?.lingering?.days else 0
  var question: Question? = none

  <title>"Board"</title>
  <header>
    <hgroup>
      <h1>"What's still switched off?"</h1>
      <p>"A measure is left over once every problem that justified it has been closed."</p>
    </hgroup>
    <div class="segmented" role="group" aria-label="Whose measures">
      <button aria-pressed={not @mine} on.click={@mine = false}>"All"</button>
      <button aria-pressed={@mine} on.click={@mine = true}>"Mine"</button>
    </div>
    <a class="button primary" href="/measures/new"><Icon name={icons.plus}/>"Record a measure"</a>
  </header>
  <Figures current={@current} longest={@longest}/>

  <section class="stack">
    <h2>"Left over, longest first"</h2>
    if @current.left_over.is_empty() {
      <p class="empty">
        <Icon name={icons.circle_check}/>
        if @mine { "Nothing of yours is left over." } else { "Nothing has outlived its reasons." }
      </p>
    }
    <ol class="left-over">
      for measure in @current.left_over {
        lingering = measure.lingering else continue
        <LeftOverRow measure={measure} lingering={lingering} longest={@longest} active={@active}>
          <StepButtons measure={measure} question={edit @question}/>
        </LeftOverRow>
      }
    </ol>
  </section>

  <section class="stack">
    <h2>"Still needed"</h2>
    if @current.needed.is_empty() {
      <p class="empty">
        if @mine { "Nothing of yours is still needed." } else { "No open problem needs a measure." }
      </p>
    }
    <ul class="list needed">
      for measure in @current.needed { <NeededRow measure={measure} active={@active}/> }
    </ul>
  </section>
  if @question is some(asked) {
    <StepDialog question={asked} on.close={@question = none}/>
  }
}

view Figures(current: Board, longest: Int) {
  <dl class="stats">
    <div><dt>"Left over"</dt><dd>{current.left_over.size}</dd></div>
    <div>
      <dt>"Of those, shoppers notice"</dt>
      <dd>{current.left_over.count(measure => measure.shoppers_cannot is not none)}</dd>
    </div>
    <div>
      <dt>"Longest lingering"</dt>
      <dd>
        if current.left_over.is_empty() { "–" } else { {longest.with_noun("day", "days")} }
      </dd>
    </div>
    <div><dt>"Still needed"</dt><dd>{current.needed.size}</dd></div>
  </dl>
}

view LeftOverRow(
  measure: Summary,
  lingering: Lingering,
  longest: Int,
  active: [Owner],
  children: view(),
) {
  live last_reason = measure.reasons.first_where(reason => reason.closed_at == lingering.since)

  <li tabindex="-1">
    <p class="days">
      <strong>{lingering.days}</strong>
      if lingering.days == 1 { " day" } else { " days" }
    </p>
    <div class="about">
      <Heading measure={measure} active={active}/>
      if @last_reason is some(reason) {
        <small class="last-reason muted">
          "Last closed: {reason.title}, on {locale.moment_date(lingering.since)}"
        </small>
      }
    </div>
    if measure.standing is :ready and measure.decided is some(decided) {
      <p class="marked">
        <StandingBadge standing={:ready}/><small class="muted">"Marked by {decided.by}"</small>
      </p>
    }
    children()
    <div class="bar" style.width="{100 * lingering.days / max(longest, 1)}%"></div>
  </li>
}

view NeededRow(measure: Summary, active: [Owner]) {
  <li>
    <div class="about"><Heading measure={measure} active={active}/></div>
    <div class="open-problems">
      for reason in measure.reasons if reason.closed_at is none {
        <a href="/problems/{reason.id}"><Icon name={icons.siren}/>{reason.title}</a>
      }
    </div>
  </li>
}

view Heading(measure: Summary, active: [Owner]) {
  <a class="title" href="/measures/{measure.id}">{measure.title}</a>
  <OwnerName measure={measure} active={active}/>
  <p class="effect">
    <span class="muted">"{measure.area.label} · "</span>
    if measure.shoppers_cannot is some(effect) {
      {notice_sentence(effect)}
    } else {
      <span class="muted">"Shoppers don't notice"</span>
    }
  </p>
}
