// Who may see what. Handlers look inside rows only through these functions.
import server/http
import server/private_rows { Private, Reader }
import ./state { Household, State }

// Who is asking. The field is private, so that handlers can't read a row themselves.
pub check Viewer { reader: Reader }

pub fn viewer_for(caller: http.SignedIn<Text>) -> Viewer {
  claim result.reader.owner == caller.id

  Viewer { reader: private_rows.read_as(caller.id) }
}

pub fn Viewer.party(self) -> Str { @reader.owner }

// The key of one of the party's rows.
pub fn Viewer.key(self, id: Str) -> (Text, Text) { (@party(), id) }

// Makes a row that belongs to the party.
pub fn Viewer.own<T>(self, take row: T) -> Private<T> { Private(@party(), row) }

fn Viewer.open<T>(self, stored: Private<T>) -> read T {
  stored.read(@reader) else panic("a row under a party's key belongs to that party")
}

// The party's households and their ids, oldest first.
pub fn households(state: State, viewer: Viewer) -> List<(Text, Household)> {
  state.households.all().under(viewer.party()).map(row => (row.key().1, viewer.open(row.value())))
}
