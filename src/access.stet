// Who may see what. Handlers look inside rows only through a Viewer, which opens one account's.
import server/http
import server/private_rows { Private, Reader }
import server/saved_state { Tx }

// Who is asking. The field is private, so that handlers can't read a row themselves.
pub check Viewer { reader: Reader }

pub fn viewer_for(caller: http.SignedIn<Text>) -> Viewer {
  claim result.reader.owner == caller.id

  Viewer { reader: private_rows.read_as(caller.id) }
}

// Who a change is for, which a handler can't set. Use this inside a change, so that a proof of the
// rules knows it too.
pub fn writer_for(tx: Tx) -> Viewer {
  claim result.reader.owner == tx.user_id

  Viewer { reader: private_rows.read_as(tx.user_id) }
}

pub fn Viewer.account(self) -> Str { @reader.owner }

// The key of the account's row with this name.
pub fn Viewer.key(self, name: Str) -> (Text, Text) { (@account(), name) }

// Opens a row that was found under the viewer's account. Any other row is a bug, and skipping it
// could hide a hit, so that panics.
pub fn Viewer.open<T>(self, stored: Private<T>) -> read T {
  from stored
  claim stored.owner == @reader.owner

  stored.read(@reader) else panic("a row belongs to the account in its key")
}

// What a claim finds in a row, which is none if it's missing or isn't the viewer's.
pub spec fn Viewer.sees<T>(self, row: Private<T>?) -> T? {
  if row is some(stored) { stored.read(@reader) } else { none }
}
