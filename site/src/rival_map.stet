// A ring of people, with a line between each pair of rivals.
import math { tau }
import ../../share/names { both, isolated }
import ../../src/account { Contributor }
import ../../src/summaries { NamedPair }
import ./standing { record_text }

const radius = 130.0

pub view RivalMap(pairs: [NamedPair], my_id: Str) {
  live people = people_in(pairs)

  <svg viewBox="-280 -175 560 350" role="group" aria-label="Map of rivals">
    <circle class="ring" r={radius}/>
    for pair in pairs key (pair.first.id, pair.second.id) {
      (x1, y1) = seat_of(pair.first, @people)
      (x2, y2) = seat_of(pair.second, @people)
      label = "{both(pair.first.name, pair.second.name)} {record_text(pair.record)}"
      <a href="/rivals/{pair.first.id}/{pair.second.id}" aria-label={label} data-tip={label}>
        <line class="reach" x1={x1} y1={y1} x2={x2} y2={y2}/>
        <line
          class="string"
          x1={x1}
          y1={y1}
          x2={x2}
          y2={y2}
          stroke-width={min(pair.record.margin() + 1, 9)}
        />
      </a>
    }
    for person in @people {
      (x, y) = seat_of(person, @people)
      anchor: Literal = if x > 1.0 { "start" } else if x < -1.0 { "end" } else { "middle" }
      <g class.me={person.id == my_id}>
        <circle class="peg" cx={x} cy={y} r="9"/>
        <text x={x * 1.16} y={y * 1.18} text-anchor={anchor}>
          {isolated(shortened(person.name))}
        </text>
      </g>
    }
  </svg>
}

// Each pair's people go in opposite halves of the ring, so that most lines cross its middle.
fn people_in(pairs: [NamedPair]) -> List<Contributor> {
  var near = List<Contributor>(), far = List<Contributor>()
  for pair in pairs {
    for (person, rival) in [(pair.first, pair.second), (pair.second, pair.first)] {
      if near.has(person) or far.has(person) { continue }
      if near.has(rival) { far.push(person) } else { near.push(person) }
    }
  }

  near + far
}

fn seat_of(person: Contributor, people: [Contributor]) -> (F64, F64) {
  seat = people.find(person) else panic("everyone in a pair has a seat")
  angle = tau * (F64(seat) + 0.5) / F64(people.size)
  ((-radius * angle.sin()).round(), (-radius * angle.cos()).round())
}

fn shortened(name: Str) -> Text {
  if name.size > 12 { "{name.first_bytes(11)}…" } else { Text(name) }
}
