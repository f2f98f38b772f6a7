// Hosting, listing and joining tables. ../lobby.tests checks the seats after any run of requests.
import tasks
import server/scenarios { close, wait }
import ../harness/client { connect, receive, say }
import ../harness/expected {
  already_seated, no_free_seat, no_tables, not_in_a_match, waiting_at, you_leave,
}
import ../harness/matches { seat_ann_and_bob }
import ../main { with_server }

test "a new table is listed first, and one that isn't listed can still be joined" with scenarios {
  with_server(() => {
    for i in 1..=21 { _ = say("host {i}", "host") }
    var listed = ""
    for table in reverse 2..=21 {
      listed.add("Type 'join {table}' to be the lion in the orchard.\n")
    }

    connect("bob")
    expect say("bob", "tables") == "{listed}And 1 more.\n"
    expect say("bob", "join 1").ends_with("Your bid, 0 to 20?\n")
    expect say("bob", "tables") == listed
  })
}

test "a table closes when its host goes" with scenarios {
  with_server(() => {
    connect("bob")
    _ = say("ann", "host")
    expect say("ann", "join 1") == already_seated
    close("ann")
    wait(1s)
    expect say("bob", "tables") == no_tables
    expect say("bob", "join 1") == no_free_seat
  })
}

test "a host can leave, and their next table has a new number" with scenarios {
  with_server(() => {
    connect("ann")
    _ = say("ann", "host")
    expect say("ann", "look") == waiting_at(1)
    expect say("ann", "leave") == you_leave
    expect say("ann", "leave") == not_in_a_match
    expect say("ann", "host lion maze") == waiting_at(2)

    connect("bob")
    expect say("bob", "join 1") == no_free_seat
    expect say("bob", "tables") == "Type 'join 2' to be the eagle in the maze.\n"
  })
}

test "a player in a match can read the tables and the rules, and can't join another"
    with scenarios {
  with_server(() => {
    for who in ["ann", "bob"] { connect(who) }
    rules = say("ann", "rules")
    expect rules.starts_with("You are half of a griffin.")
    _ = say("ann", "play")
    expect say("bob", "host") == waiting_at(2)

    expect say("ann", "tables") == "Type 'join 2' to be the lion in the orchard.\n"
    expect say("ann", "rules") == rules and not rules.ends_with("?\n")
    expect say("ann", "join 2") == already_seated
    expect receive("bob") == ""
    expect say("ann", "look").ends_with("Your bid, 0 to 20?\n")
  })
}

test "when several join at once, just one gets the seat" with scenarios {
  with_server(() => {
    _ = say("ann", "host")
    for i in 0..3 { connect("guest {i}") }
    replies = simulate(only: [], () => tasks.map_index(3, i => say("guest {i}", "join 1")))
    expect replies.count(reply => reply.contains("You are the lion")) == 1
    expect replies.count(reply => reply == no_free_seat) == 2
    expect receive("ann").count("Turn 1.") == 1
  })
}

test "a third player can't take a seat, act for one or hear the match" with scenarios {
  with_server(() => {
    _ = seat_ann_and_bob()
    connect("eve")
    expect say("eve", "join 1") == no_free_seat
    expect say("eve", "bid 20") == not_in_a_match
    _ = say("ann", "3")
    expect say("bob", "4").contains("Bids: eagle 3, lion 4.")
    expect receive("eve") == ""
  })
}
