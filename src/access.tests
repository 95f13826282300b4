import calls { Seen }
import server/access_test { Customer }
import server/scenarios { anonymous, checkpoint }
import server/two_worlds
import ./comments
import ./main { play }
import ./passages
import ./people
import ./reset
import ./helpers/library { add_passage, details_of }
import ./helpers/users { invited, joined, mailed_code, signed_in }
import ./helpers/votes { cast, open_vote, settle, suggest, take_down }

// This fails if a user can see or change what's another's, or use what's only for staff. It finds
// each export by itself. What contributors are meant to share is listed here.
test "each route keeps users apart" with scenarios {
  set_time_limit(5m)
  access_test.run(play, set_up_users, [
    :shared("/_calls/account/join"),
    :shared("/_calls/reset/*"),
    :shared("/_calls/board/*"),
    :shared("/_calls/rivals/*"),
    :shared("/_calls/comments/list"),
    :shared("/_calls/comments/add"),
    :shared("/_calls/passages/list"),
    :shared("/_calls/passages/get"),
    :shared("/_calls/passages/first_tab"),
    :shared("/_calls/corrections/get"),
    :shared("/_calls/corrections/propose"),
    :shared("/_calls/corrections/vote"),
  ])
}

// The test above lets a `:shared` route send anything. This one plays a scene twice, changing only
// a secret, and fails if any route then sends an outsider something different.
test "only moderators can tell what a member's email address is" with scenarios {
  set_time_limit(5m)
  two_worlds.run(play, worlds => {
    (admin, (bo, _)) = (signed_in("admin"), invited("bo"))
    _ = worlds.secretly_either(
      owner: admin,
      outsiders: [bo, anonymous()],
      () => admin.post_call(Server.people.invite("Ann", "ann@example.com", :contributor)),
      () => admin.post_call(Server.people.invite("Ann", "amy@example.com", :contributor)),
    )

    _ = suggest(bo, add_passage(bo), "7 = =")
  })
}

// Nor would the first test notice if a `:shared` route were opened to visitors. This leaves out
// signing in, where the visitor would try the scene's real passwords and get a random cookie.
test "a visitor can't tell whether the site has anything in it" with scenarios {
  set_time_limit(5m)
  two_worlds.run(
    play,
    worlds => {
      (admin, ann, visitor) = (signed_in("admin"), joined("ann"), anonymous())

      // This shows the test how to call the one route that needs a mailed code.
      since = checkpoint()
      admin.send(Server.people.invite("Bo", "bo@example.com", :contributor))
      visitor.send(Server.reset.set_password(mailed_code("bo", since), "a-password"))

      _ = worlds.secretly(owner: ann, outsiders: [copy visitor], () => {
        (closed_id, open_id) = (open_vote(admin, [copy ann], []), open_vote(ann, [], [copy admin]))
        _ = settle(admin, closed_id)
        ann.post_call(Server.comments.add(open_id, "It's a 7 on the record."))
      })
    },
    except: ["POST /_calls/account/sign_in"],
  )
}

// List what a lower role may use after `except`, so that a route that's added later is refused too.
const only_for_admins = """
  /_calls/people/* except /_calls/people/list /_calls/people/invite /_calls/people/withdraw
  /_calls/people/set_disabled
  """

// This is called for each of two users, on one server. If the test can't make an export work, it
// prints a line to add here, and a release waits for that.
fn set_up_users(name: Str) -> Customer {
  (user, signed_out, admin) = (joined(name), joined("old-{name}"), signed_in("admin"))
  expect signed_out.post("/_calls/sign_out", "").status() == 204
  ((clerk, _), (leaver, leaver_id)) =
    (invited("clerk-{name}", :moderator), invited("left-{name}", :moderator))
  spare = "{name}'s spare"
  user.send(Server.passages.remove(add_passage(user, song: spare), Seen.of(details_of(spare))))
  passage_id = add_passage(user, song: "{name}'s song")
  correction_id = suggest(user, passage_id, "7 = =", "{name}'s correction")
  user.send(Server.comments.add(correction_id, "{name}'s comment"))
  cast(user, suggest(clerk, passage_id, "8 = ="), :support)
  take_down(clerk, suggest(user, passage_id, "9 = ="), votes: 0)
  Customer {
    people: [user],
    staff: [copy admin, copy clerk],  // They may see every user's data.
    staff_only: ["/_calls/people/*", "/_calls/verdicts/*", "/_calls/corrections/remove"],
    refused: [(signed_out, "/_calls/account/my_name"), (clerk, only_for_admins)],
    leavers: [(leaver, admin.new_call(Server.people.set_disabled(leaver_id, true)))],
  }
}
