// Both search boxes have to find a row by the words that it shows, however those are typed.
import test_tabs { css }
import server/scenarios
import ./main { play }
import ./problems
import ./sample { busy_team }

fn ways_to_type(shown: Str) -> List<Text> {
  [
    Text(shown),
    shown.upper_ascii(),
    shown.words().list().reversed().join("  "),
    "{shown.replace(" ", "\u{a0}")}\u{a0}",  // pasted from a chat
    shown.replace("'", "’"),                 // typed on a phone
  ]
}

test "support finds each notice, and no other, by its heading or its advice"
    with scenarios, test_tabs {
  play(() => {
    tab = busy_team().support.open_tab("/shoppers")
    (headings, parts) = (css("h3, .back-on li div"), css("h3, .back-on li div, .advice p"))
    all_shown = tab.texts(parts)
    expect all_shown.size == 10
    for shown in all_shown {
      for typed in ways_to_type(shown) {
        tab.type("Search", typed)
        expect tab.texts(parts).has(shown) and tab.count(headings) == 1
      }
    }
  })
}

test "an engineer finds each problem, and no other, by its title and its ticket" with scenarios {
  play(() => {
    ana = busy_team().engineer
    for problem in ana.send(Server.problems.list()) {
      for typed in ways_to_type(problem.title) + ways_to_type(problem.ticket) {
        expect ana.send(Server.problems.search(typed, [])).map(it => it.title) == [problem.title]
      }
    }
  })
}
