// The words of the mail about the board.
import unicode
import server/members { Members }
import ../share/phrases { no_owner }
import ./account { name_of }
import ./dates
import ./letters { Heading, Section, Topic }
import ./state { Engineer, State }
import ./summaries { Summary }

pub data Letter { address: Text, subject: Text, text: Text }

// Returns none if the reader isn't active, or if nothing remains to be told.
pub fn write(
  db: State,
  accounts: Members,
  site_url: Href,
  reader_id: Str,
  topic: Topic,
  now: Moment,
) -> Letter? {
  claim if succeeds and result is some(letter) {
    state.is_active(accounts, reader_id) and accounts.get(reader_id)?.name == letter.address
  }

  // The harm to avoid is a left-over measure that nobody hears of, week after week.
  claim if db.has_all_problems() and topic is :monday(until) and now < until {
    every (_, measure) in db.saved_measures() {
      is_theirs = if state.is_active(accounts, measure.owner_id()) {
        reader_id == measure.owner_id()
      } else {
        state.is_active_lead(accounts, reader_id)
      }

      if db.is_left_over(measure) and is_theirs { succeeds and result is not none }
    }
  }

  reader = try Engineer.if_active(accounts, reader_id)
  sections = letters.sections(db, accounts, reader, topic, now)
  if sections.is_empty() { return none }

  var paragraphs = List<Text>()
  for section in sections {
    paragraphs.push(one_line(introduction(db, section.heading)))
    for measure in section.measures {
      link: Href = "{site_url}/measures/{measure.id}"
      details: List<Text> = match section.heading {
        :left_over | :yours_now(_) => []
        :stop => why_needed(db, reader, measure.id)
        :long_open => [how_long_open(measure, now)]
        :others_left_over => ["Owner: {measure.owner.name}"]
      }

      lines = [measure.title] + facts(accounts, measure) + details + ["{link}"]
      paragraphs.push(lines.map(one_line).join("\n"))
    }
  }

  Letter {
    address: try accounts.get(reader_id)?.name,
    subject: subject(topic, sections.sum(section => section.measures.size)),
    text: "{paragraphs.join("\n\n")}\n",
  }
}

// A subject has no title, since it may show on a locked phone.
fn subject(topic: Topic, count: Int) -> Text {
  measures = count.with_noun("measure", "measures")
  match topic {
    :left_over(_) => "Left over: {measures} to put back"
    :stop(_, _) => "Stop: don't put back {measures}"
    :yours_now(_, _) => "Yours now: a measure was handed to you"
    :monday(_) => "Monday: {measures} to look at"
  }
}

fn introduction(db: State, heading: Heading) -> Text {
  match heading {
    :left_over =>
      "Left over, with every problem closed. Put each back, or ask a lead to make it permanent:"
    :stop => "Don't put back what's listed here. It was marked ready to undo, but is needed again:"
    :yours_now(handed_by) => "{name_of(db, handed_by)} handed this to you:"
    :long_open => "Waiting on a problem that began {letters.long_open_days} days ago or more. If that's over, close it:"
    :others_left_over => "Other people's, left over for {letters.others_days} days or more:"
  }
}

// What every kind of mail says below a measure's title.
fn facts(accounts: Members, measure: Summary) -> List<Text> {
  var lines = List<Text>()
  if measure.lingering is some(lingering) {
    mark = if measure.standing is :ready { ", and marked ready to undo" } else { "" }
    lines.push("Left over for {lingering.days.with_noun("day", "days")}{mark}")
  }

  if Engineer.if_active(accounts, measure.owner.id) is none { lines.push(no_owner) }
  lines
}

// Names each open problem, and whoever last linked or reopened it.
fn why_needed(db: State, reader: Engineer, measure_id: Str) -> List<Text> {
  var lines = List<Text>()
  for link in db.measure(reader, measure_id).links {
    problem = db.problem(reader, link.problem_id)
    if not problem.is_open() { continue }
    (who, did) = match db.last_reopening(reader, link.problem_id) {
      some(reopening) if reopening.at >= link.made.at => (reopening.user_id, "reopened")
      else => (link.made.user_id, "linked")
    }

    lines.push("Needed for “{problem.details.title}”, which {name_of(db, who)} {did}")
  }

  lines
}

fn how_long_open(measure: Summary, now: Moment) -> Text {
  problem = letters.oldest_open(measure) else panic("it's listed for an open problem")
  "“{problem.title}” began {dates.whole_days(problem.began, now)} days ago"
}

// A title or a name may have line breaks, which could pass for the mail's own.
fn one_line(text: Str) -> Text { unicode.words(text).join(" ") }
