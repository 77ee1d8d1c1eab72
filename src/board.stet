// The board, which has every promise that a user may see.
import server/backend { User }
import ../share/days { Span }
import ./access
import ./records { Description }
import ./state { State }

pub data BoardRow { key id: Text, description: Description, term: Span }

export query rows(user: User, db: State) -> List<BoardRow> {
  access.promises(db, user)
    .map(((id, promise)) => BoardRow { id, description: promise.description, term: promise.term })
}
