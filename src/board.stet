// The board, which has the timeline of every promise that a user may see.
import server/backend { Now, User }
import ../share/days { Day, Span }
import ../share/segments { Segment }
import ./dossiers
import ./records
import ./state { State }

pub data BoardRow { key id: Text, title: Text, term: Span, segments: List<Segment> }
pub data Contract { key name: Text, rows: List<BoardRow> }
pub data Board { today: Day, contracts: List<Contract> }

export query get(user: User, db: State, now: Now) -> Board {
  today = db.day_of(now)
  var contracts = Map<Text, Contract>()
  for dossier in dossiers.all(db, user, today) {
    records.Description { title, contract, .. } = dossier.promise.description
    edit group =
      contracts.get_or_insert(records.contract_key(contract), Contract { name: contract, rows: [] })
    group.rows.push(BoardRow {
      id: dossier.id,
      title,
      term: dossier.promise.term,
      segments: dossier.segments,
    })
  }

  Board { today, contracts: contracts.values() }
}
