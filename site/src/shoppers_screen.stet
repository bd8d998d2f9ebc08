// Support's screen, which is read with a shopper waiting: what they can't do, and what to tell
// them.
import icons { Icon }
import locale
import widgets/toasts
import ../../share/searching
import ../../src/shoppers { ShownNotice }
import ./area_icon { AreaIcon }
import ./shell { Shell }

view ShoppersScreen(edit search: Text = "") at "/shoppers" in Shell {
  live limits = await Server.shoppers.limits()
  live off_now = matching(@limits.off_now, @search)
  live permanent = matching(@limits.permanent, @search)
  live back_on = matching(@limits.back_on, @search)

  <title>"What shoppers can't do"</title>
  <header>
    <hgroup>
      <h1>"What shoppers can't do"</h1>
      <p>
        "The checkout team has switched these off on purpose. This page keeps itself up to date."
      </p>
    </hgroup>
    <input
      type="search"
      aria-label="Search"
      placeholder="Search, such as “coupon”"
      value={edit @search}
    />
  </header>

  if @limits.off_now.is_empty() {
    <p class="empty">
      <Icon name={icons.circle_check}/>"Nothing that shoppers notice is switched off for now."
    </p>
  } else if @off_now.is_empty() {
    <p class="empty">"Nothing that's switched off for now matches your search."</p>
  }
  <ul class="notices off-now">
    for i, notice in @off_now key i { <NoticeCard notice={notice}/> }
  </ul>

  if not @back_on.is_empty() {
    <section class="stack">
      <h2>"Switched back on in the last week"</h2>
      <ul class="list back-on">
        for i, notice in @back_on key i {
          <li>
            <Icon name={icons.circle_check} class="success"/>
            <div>{heading(notice)}</div>
            if notice.outlook is :back_on(at) {
              <small class="muted">{locale.date_time(at)}</small>
            }
          </li>
        }
      </ul>
    </section>
  }

  if not @permanent.is_empty() {
    <section class="stack">
      <h2>"Not coming back"</h2>
      <ul class="notices permanent">
        for i, notice in @permanent key i { <NoticeCard notice={notice}/> }
      </ul>
    </section>
  }
}

fn heading(notice: ShownNotice) -> Text {
  if notice.outlook is :back_on(_) { return "Shoppers can {notice.shoppers_cannot} again" }
  "Can't {notice.shoppers_cannot}"
}

fn matching(notices: [ShownNotice], typed: Str) -> List<ShownNotice> {
  search = searching.shortened(typed)
  notices.filter(notice => {
    searching.matches("{notice.area.label} {heading(notice)} {notice.advice}", search)
  })
}

view NoticeCard(notice: ShownNotice) {
  fn copy_advice() {
    if await Clipboard.write(notice.advice) {
      toasts.show("Copied", kind: :success)
    } else {
      toasts.show("Your browser didn't allow that. Select the text and copy it.", kind: :error)
    }
  }

  <li class="card">
    <p class="area muted"><AreaIcon area={notice.area}/>{notice.area.label}</p>
    <h3>{heading(notice)}</h3>
    if not notice.advice.is_blank() {
      <div class="advice">
        <p class="prose">{notice.advice}</p>
        <button
          class="ghost icon small"
          data-tip="Copy"
          aria-label="Copy the reply for “{notice.shoppers_cannot}”"
          on.click={await copy_advice()}
        >
          <Icon name={icons.clipboard_copy}/>
        </button>
      </div>
    }
    <p class="outlook">
      if notice.outlook is :problem_open { <span class="status danger">"Problem is ongoing"</span> }
      if notice.outlook is :cause_over {
        <span class="status warning">"Cause is over, not yet back"</span>
      }
      <small class="muted">"Since {locale.moment_date(notice.since)}"</small>
    </p>
  </li>
}
