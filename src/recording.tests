import codec
import server/saved_state
import ./batch { SentHits }
import ./names { Label }
import ./state

const noon = Moment.from_seconds(1_800_014_400)

// These are the digests that were saved while a count of 0 was part of a batch's contents.
table Earlier  | role: Label? | digest: Str {
  without_role | none         | "6c56ed63d394b833c529c79da1f663b2a89a7be9806d3a5753ba58c75f45f74d"
  with_role    | "cron"       | "e55471682540b3e4a757edc02ad66115bf9d0e31ae4a104fb21f99cc8c64a1e5"
}

test "a batch with a count of 0 that an earlier version saved is a resend if it's unchanged" {
  (earlier, fax) = (each(Earlier.all), each(2, 3))
  saved = codec.from_hex(earlier.digest) else panic("that's hex")
  var state = state.State {}, digest = [u8(0); 32]
  for at, byte in saved { digest[at] = byte }

  state.receipts.put(("ann", "web", "1"), Private("ann", state.Receipt { digest }))
  sent = Batch {
    server: "web",
    id: "1",
    role: earlier.role,
    release: "v1",
    from: noon - 1m,
    to: noon,
    hits: SentHits { counts: Map.of_pairs([("nightly", 0), ("fax", fax)]) },
  }

  viewer = access.writer_for(saved_state.fake_tx("ann", noon))
  expect record(edit state, viewer, Digested(sent), noon)
    == if fax == 2 { :resent } else { :name_taken }
}
