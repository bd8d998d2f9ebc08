// The words of the mail about the board.
import unicode
import server/members { Members }
import ./letters { Heading, Section, Topic }
import ./state { Engineer, State }
import ./summaries { Summary }

pub data Letter { address: Text, subject: Text, text: Text }

// Returns none if the reader isn't active, or if nothing remains to be told.
pub fn write(
  db: State,
  accounts: Members,
  site_url: Href,
  reader_id: Str,
  topic: Topic,
  now: Moment,
) -> Letter? {
  reader = try Engineer.if_active(accounts, reader_id)
  sections = letters.sections(db, accounts, reader, topic, now)
  if sections.is_empty() { return none }

  var paragraphs = List<Text>()
  for section in sections {
    paragraphs.push(introduction(section.heading))
    for measure in section.measures {
      link: Href = "{site_url}/measures/{measure.id}"
      lines = [measure.title] + facts(accounts, measure) + ["{link}"]
      paragraphs.push(lines.map(one_line).join("\n"))
    }
  }

  Letter {
    address: try accounts.get(reader_id)?.name,
    subject: subject(topic, sections.sum(section => section.measures.size)),
    text: "{paragraphs.join("\n\n")}\n",
  }
}

// A subject has no title, since it may show on a locked phone.
fn subject(topic: Topic, count: Int) -> Text {
  measures = count.with_noun("measure", "measures")
  match topic {
    :left_over(_) => "Left over: {measures} to put back"
  }
}

table introduction(heading: Heading) -> Str {
  :left_over => "Left over, with every problem closed. Put each back, or ask a lead to make it permanent:"
}

// The lines that go between a measure's title and its link.
fn facts(accounts: Members, measure: Summary) -> List<Text> {
  var lines = List<Text>()
  if measure.lingering is some(lingering) {
    mark = if measure.standing is :ready { ", and marked ready to undo" } else { "" }
    lines.push("Left over for {lingering.days.with_noun("day", "days")}{mark}")
  }

  if Engineer.if_active(accounts, measure.owner.id) is none { lines.push("No owner") }
  lines
}

// A title or a name may have line breaks, which could pass for the mail's own.
fn one_line(text: Str) -> Text { unicode.words(text).join(" ") }
