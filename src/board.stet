// The board, which has the timeline of every promise that a user may see.
import server/backend { Now, User }
import ../share/days { Day, Span }
import ../share/segments { Segment }
import ./access
import ./dossiers { Dossier }
import ./records
import ./state { State }
import ./truth

pub data BoardRow { key id: Text, title: Text, term: Span, segments: List<Segment> }
pub data Contract { key name: Text, rows: List<BoardRow> }
pub data Board { today: Day, contracts: List<Contract> }

spec fn BoardRow.is_true(self, db: State, user: User, today: Day) -> Bool {
  access.is_entitled(db, user, @id)
    and db.promises.row(@id) is some(promise)
    and @title == promise.description.title
    and @term == promise.term
    and truth.is_timeline(db, @id, today, @segments)
}

spec fn has_row(contracts: [Contract], id: Str) -> Bool {
  any contract in contracts {
    any row in contract.rows { row.id == id }
  }
}

export query get(user: User, db: State, now: Now) -> Board {
  claim succeeds and result.today == db.day_of(now)
  claim succeeds and every id, _ in db.promises.contents() {
    if access.is_entitled(db, user, id) { has_row(result.contracts, id) }
  }

  claim succeeds and every contract in result.contracts {
    every row in contract.rows { row.is_true(db, user, result.today) }
  }

  claim succeeds and result.contracts.sum(it => it.rows.size) == access.entitled_ids(db, user).size

  today = db.day_of(now)
  Board { today, contracts: by_contract(dossiers.all(db, user, today)) }
}

fn by_contract(all: [Dossier]) -> List<Contract> {
  claim every dossier in all { has_row(result, dossier.id) }
  claim every contract in result {
    every row in contract.rows {
      any dossier in all { row == row_of(dossier) }
    }
  }

  claim result.sum(it => it.rows.size) == all.size

  var contracts = Map<Text, Contract>()
  for done, dossier in all {
    invariant every earlier in all[..done] {
      contracts.get(key_of(earlier)) is some(group) and group.rows.has(row_of(earlier))
    }

    invariant every _, group in contracts {
      every row in group.rows {
        any earlier in all { row == row_of(earlier) }
      }
    }

    invariant contracts.values().sum(it => it.rows.size) == done

    name = dossier.contract
    contracts.get_or_insert(key_of(dossier), Contract { name, rows: [] }).rows.push(row_of(dossier))
  }

  contracts.values()
}

fn key_of(dossier: Dossier) -> Text { records.contract_key(dossier.promise.description.contract) }

fn row_of(dossier: Dossier) -> BoardRow {
  Dossier { id, promise, segments, .. } = dossier
  BoardRow { id, title: promise.description.title, term: promise.term, segments }
}
