// The clerk's routes.
import json { Json }
import server/http { Request, Response }
import server/verbs { Verbs }
import ./access { Clerk }
import ./roll { Badge, Member, MemberId, Name }
import ./state { database }

pub fn add_routes(edit router: http.Router<Text>) { router.write("PUT /members/:id", put_member) }

data MemberForm is Json { name: Name, badge: Badge }
data MemberReply is Json { id: Text, name: Text, badge: Text }

fn put_member(clerk: Clerk, request: Request, id: MemberId, form: MemberForm) -> Response {
  database.write(request, clerk.caller, (state, _) => {
    state.enroll(id, Member { name: form.name, badge: form.badge })
    http.json_of(200, MemberReply { id, name: form.name, badge: form.badge })
  })
}
