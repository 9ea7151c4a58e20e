// The route that shows what each server last reported. That tells the freelancer whether one is
// quiet now, but not whether it missed any time before.
import json { Json }
import server/http { Request, SignedIn }
import server/verbs { Verbs }
import ./access
import ./paging { Wanted }
import ./state { database }

pub fn add_routes(edit router: http.Router<Text>) { router.read("GET /servers", list) }

data ServerView { server: Text, role: Text?, release: Text, reported_until: Moment? }
data Servers is Json { servers: List<ServerView>, next: Text? }

fn list(caller: SignedIn<Text>, request: Request, wanted: Wanted) -> Servers {
  database.read(request, state => {
    viewer = access.viewer_for(caller)
    rows = state.servers.all().under(viewer.account())
    page = rows.page(wanted.from, wanted.limit, ((_, server), stored) => {
      latest = viewer.open(stored)
      ServerView {
        server,
        role: latest.role,
        release: latest.release,
        reported_until: latest.until,
      }
    })

    Servers { servers: page.items, next: page.next }
  })
}
