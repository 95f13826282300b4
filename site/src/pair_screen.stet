// Two people's record, with each closed vote that went into it.
import locale
import extra/data_table
import ../../share/names { both, isolated }
import ../../src/rivals
import ./layout { Shell }
import ./standing { PairBadge, SideBadge, record_text }

view PairScreen(first_id: Text, second_id: Text) at "/rivals/{first_id}/{second_id}" in Shell {
  live pair = await Server.rivals.pair(first_id, second_id)
  live title = both(@pair.first.name, @pair.second.name)
  live columns = [
    data_table.column("title", "Correction"),
    data_table.column("song", "Song"),
    data_table.column("first_side", isolated(@pair.first.name)),
    data_table.column("second_side", isolated(@pair.second.name)),
    data_table.column("outcome", "Outcome"),
    data_table.column("closed_at", "Closed"),
  ]
  live table = data_table.table(@pair.votes, vote => vote.id, @columns, default_sort: "-closed_at")

  <title>{@title}</title>
  <header>
    <hgroup>
      <h1>{@title}</h1>
      <p>"They've {record_text(@pair.record)}. Only closed votes count."</p>
    </hgroup>
    <PairBadge record={@pair.record} is_suspended={@pair.is_suspended}/>
  </header>
  <data_table.Table table={@table} label="Shared votes">
    view cell(vote, field) {
      match field {
        "title" => <a class="row-link" href="/corrections/{vote.id}">{vote.title}</a>
        "first_side" => <SideBadge side={vote.first_side}/>
        "second_side" => <SideBadge side={vote.second_side}/>
        "outcome" => "{standing.closed_label(vote.outcome)}"
        "closed_at" => "{locale.date_time(vote.closed_at)}"
        else => "{@table.cell_text(vote, field)}"
      }
    }
  </data_table.Table>
  <data_table.Footer table={@table}/>
}
