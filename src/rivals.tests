import tasks
import test_tabs { css, wait }
import text_search
import server/scenarios
import ./account
import ./main { play }
import ./pair_table { page_of_pairs }
import ./helpers/sample { sample_site }
import ./helpers/users { joined, set_enabled, signed_in }
import ./helpers/votes { open_vote, quarrel, settle }

with scenarios, test_tabs

test "the rivals' screen draws each rivalry, and lists the reader's own" {
  set_time_limit(2m)
  play(() => {
    _ = sample_site()
    tab = signed_in("Jonas").open_tab("/rivals")
    expect tab.texts(css("figure text")).sorted() == ["Ines", "Jonas", "Mara", "Theo"]
    expect tab.texts(css("figure .me")) == ["Jonas"] and tab.count(css("figure a")) == 4
    expect tab.attribute(css("figure a:first-of-type"), "aria-label")
      == "Mara and Theo disagreed on 6 of 7 shared votes"
    expect tab.texts(css("[aria-label='Your rivals'] a")).sorted() == ["Ines", "Mara"]
  })
}

test "the table has every pair's record, with the rivals first" {
  set_time_limit(2m)
  play(() => {
    tab = sample_site().admin.open_tab("/rivals")
    expect tab.count(css("tbody tr")) == 14  // Priya and Wes have never shared a closed vote.
    expect tab.texts(css(".pair-badge"))[..5]
      == ["Rivals", "Rivals", "Rivals", "Rivals", "2 votes short of five"]

    tab.visit("/rivals?search=mara&sort=names")
    expect tab.texts(css("tbody tr")) == [
      "Ines and Mara 1 5 Mostly agree",
      "Jonas and Mara 4 1 Rivals",
      "Mara and Priya 0 3 2 votes short of five",
      "Mara and Theo 6 1 Rivals",
      "Mara and Wes 0 3 2 votes short of five",
    ]

    tab.visit("/rivals?search=mara&sort=-agreed")
    expect tab.texts(css("tbody a"))[0] == "Ines and Mara"
    tab.visit("/rivals?search=mara&sort=-disagreed")
    expect tab.texts(css("tbody a"))[..2] == ["Mara and Theo", "Jonas and Mara"]
  })
}

test "a pair's screen has the closed votes that both took part in, and no others" {
  set_time_limit(2m)
  play(() => {
    (admin, bo, cy) = (signed_in("admin"), joined("bo"), joined("cy"))
    tab = cy.open_tab("/rivals")
    expect tab.has_text(css("main"), "Nobody is anybody's rival yet.")
    quarrel(admin, bo, cy, times: 3)
    for _ in 0..3 {
      wait(1m)
      _ = settle(admin, open_vote(admin, [copy bo, copy cy], [], "Agreed"))
    }

    _ = settle(admin, open_vote(admin, [copy bo], [], "Alone"))
    _ = open_vote(admin, [copy cy], [copy bo], "Still open")
    wait(2s)
    tab.click("bo and cy")
    expect tab.texts(css("hgroup p, .pair-badge"))
      == ["They've disagreed on 3 of 6 shared votes. Only closed votes count.", "Evenly split"]
    expect tab.texts(css("tbody a")) == ["Agreed", "Agreed", "Agreed", "A fix", "A fix", "A fix"]
    expect tab.texts(css("tbody tr:last-child .badge")) == ["For", "Against"]

    tab.visit("/rivals/nobody/else")
    expect tab.is_visible("Those two haven't shared a closed vote.")
  })
}

test "no screen calls a disabled person a rival, though their records stay" {
  set_time_limit(2m)
  play(() => {
    site = sample_site()
    set_enabled(site.admin, "Mara", false)
    tab = signed_in("Jonas").open_tab("/rivals")
    expect tab.texts(css("figure text")).sorted() == ["Ines", "Jonas", "Theo"]
    expect tab.texts(css("[aria-label='Your rivals'] a")) == ["Ines"]
    expect tab.texts(css("tbody tr"))[..4] == [
      "Ines and Jonas 4 1 Rivals",
      "Ines and Theo 4 2 Rivals",
      "Mara and Theo 6 1 Not rivals while one is disabled",
      "Jonas and Mara 4 1 Not rivals while one is disabled",
    ]

    tab.click("Mara and Theo")
    expect tab.texts(css(".pair-badge")) == ["Not rivals while one is disabled"]
    set_enabled(site.admin, "Mara", true)
    wait(2s)
    expect tab.texts(css(".pair-badge")) == ["Rivals"]
  })
}

test "the map has the fiercest 12 rivalries, and the table has 25 pairs to a page" {
  set_time_limit(3m)
  play(() => {
    admin = signed_in("admin")
    (a_side, b_side) = (["a1", "a2", "a3", "a4"].map(joined), ["b1", "b2", "b3", "b4"].map(joined))
    for _ in 0..5 { _ = settle(admin, open_vote(admin, a_side, b_side)) }
    tab = a_side[0].open_tab("/rivals")
    expect tab.count(css("figure a")) == 12
    expect tab.has_text(css("figcaption"), "These are the fiercest 12 of 16 pairs.")
    expect tab.texts(css("[aria-label='Your rivals'] a")) == ["b1", "b2", "b3", "b4"]
    badges = tab.texts(css(".pair-badge"))
    expect badges.size == 25 and badges.count(badge => badge == "Rivals") == 16

    tab.click("Next page")
    expect tab.texts(css("tbody tr"))
      == ["b2 and b3 0 5 Mostly agree", "b2 and b4 0 5 Mostly agree", "b3 and b4 0 5 Mostly agree"]

    set_enabled(admin, "b4", false)
    wait(2s)
    expect tab.count(css("figure a")) == 12 and not tab.has_text(css("figcaption"), "fiercest")
    expect tab.texts(css("[aria-label='Your rivals'] a")) == ["b1", "b2", "b3"]
  })
}

// ## Any site, and a large one

// Some of these are alike, or sort differently once case, accents or what follows them counts.
const some_names: [Str] = ["Ann", "ann", "Ann Adams", "Ånn", "Bo", "Sandy", "Émile", "Zed"]

type Choice = Int where 0 <= it < 8
data Member { name: Choice, is_disabled: Bool }
data Meeting { one: Choice, other: Choice, agreed: Choice, disagreed: Choice }

fn site_of(members: [Member], meetings: [Meeting]) -> State {
  var db = State {}
  for i, member in members {
    db.names.put("m{i}", some_names[member.name])
    if member.is_disabled { db.disabled.put("m{i}", ()) }
  }

  for it in meetings {
    if it.one == it.other { continue }
    ids = (Text("m{min(it.one, it.other)}"), Text("m{max(it.one, it.other)}"))
    db.records.put(ids, Record { agreed: it.agreed, disagreed: it.disagreed })
  }

  db
}

// Writes out every row, and then searches and sorts those.
fn plain_page(db: State, query: Query) -> ServerPage<PairRow> {
  var rows = db.records.all().to_list().map((((one, other), record)) => {
    people = account.by_name(db, [one, other])
    is_rivalry = record.agreed + record.disagreed >= 5 and record.disagreed > record.agreed
    PairRow {
      first_id: people[0].id,
      second_id: people[1].id,
      names: "{people[0].name} and {people[1].name}",
      agreed: record.agreed,
      disagreed: record.disagreed,
      is_suspended: is_rivalry and (db.disabled.has(one) or db.disabled.has(other)),
    }
  })

  rows.retain(row => query.search_words().all(word => text_search.contains(row.names, word)))
  rows.sort_by(row => text_search.fold(row.names))
  order = query.order("standing")
  match order.field {
    "agreed" => rows.sort_by(row => row.agreed)
    "disagreed" => rows.sort_by(row => row.disagreed)
    "standing" => rows.sort_by(row => {
      is_rivalry = row.agreed + row.disagreed >= 5 and row.disagreed > row.agreed
      (not is_rivalry, row.is_suspended, Int(row.agreed) - row.disagreed)
    })
    else => {}
  }

  if order.is_descending { rows.reverse() }
  query.page_of(rows)
}

test "a page of pairs is what writing out every row would give" (
  members: [Member; 8],
  meetings: [Meeting; 24],
  choices: (Choice, Choice, Choice, Choice),
) {
  searches: [Str] = ["", "", "", "ann", "AND", "bo an", "emile zed", "nobody"]
  sorts: [Str] = ["", "-standing", "names", "-names", "agreed", "disagreed", "-disagreed", "odd"]
  query = Query {
    search: searches[choices.0],
    sort: sorts[choices.1],
    page: choices.2,
    page_size: 3 * choices.3,
  }

  db = site_of(members, meetings)
  expect page_of_pairs(db, query) == plain_page(db, query)
}

test "the overview has the rivals that decide votes, with the fiercest first" (
  members: [Member; 8],
  meetings: [Meeting; 60],
) {
  db = site_of(members, meetings)
  all = records.rivals(db).sorted_by(pair => -pair.record.margin())
  expect overview_for(db, "m3") == Overview {
    my_id: "m3",
    count: all.size,
    fiercest: all[..min(all.size, 12)].map(pair => summaries.named_pair(db, pair)),
    mine: all.filter(pair => pair.has("m3")).map(pair => summaries.named_pair(db, pair)),
  }
}

// Everyone is everyone's rival, and has an id and a name as long as real ones.
fn crowd(size: Int) -> State {
  var db = State {}
  ids = List.filled_by(size, i => Text("m{i.zero_pad(32)}"))
  for i, id in ids {
    db.names.put(id, "A contributor with a long name, number {i}")
    for other in ids[..i] {
      db.records.put((copy other, copy id), Record { agreed: i % 3, disagreed: 5 + i % 7 })
    }
  }

  db
}

test "a table of too many pairs isn't sent" {
  expect page_of_pairs(crowd(4), Query {}, most: 6)?.total == 6
  expect page_of_pairs(crowd(4), Query {}, most: 5) is none
}

// A request may have 256 MiB, so 80 bytes for each pair is enough for three million of them.
test "the table takes little memory for each pair, and the overview next to none" {
  set_time_limit(2m)
  (db, count) = (crowd(400), 400 * 399 / 2)
  for query in [Query {}, Query { sort: "-names", page: 9999 }, Query { search: "long" }] {
    table = tasks.Limits { memory: 80 * count }
    expect tasks.isolated(limits: table, () => page_of_pairs(db, query))?.total == count
  }

  overview = tasks.Limits { memory: 10 * count }
  expect tasks.isolated(limits: overview, () => overview_for(db, "m{"0".repeat(32)}")).count
    == count
}
