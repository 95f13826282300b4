// The comments under a correction.
import avatar { Avatar }
import icons { Icon }
import widgets/dialog
import widgets/relative_time { RelativeTime }
import ../../share/names { isolated }
import ../../src/comments { ShownComment }
import ./standing { SideBadge }

pub view Discussion(correction_id: Str, comments: [ShownComment]) {
  <div class="stack">
    <h2>"Discussion"</h2>
    if comments.is_empty() { <p class="muted">"Nobody has weighed in yet."</p> }
    <ul aria-label="Comments" tabindex="-1">
      for comment in comments {
        <CommentRow correction_id={correction_id} comment={comment}/>
      }
    </ul>
    <form
      class="wide-form"
      on.submit={
        await Server.comments.add(correction_id, form)
        form.reset()
      }
    >
      <div>
        <textarea
          name="text"
          aria-label="Your comment"
          placeholder="What do you hear?"
          required
        ></textarea>
      </div>
      <button>"Comment"</button>
    </form>
  </div>
}

view CommentRow(correction_id: Str, comment: ShownComment) {
  fn remove() {
    if await dialog.confirm("Remove this comment?", accept: "Remove", is_destructive: true) {
      await Server.comments.remove(correction_id, comment.id)
    }
  }

  <li>
    <Avatar name={comment.author}/>
    <div>
      <div class="row byline">
        <b><bdi>{comment.author}</bdi></b>
        if comment.side is some(side) { <SideBadge side={side}/> }
        if comment.is_set_aside { <span class="badge">"Not counted"</span> }
        <small class="muted"><RelativeTime at={comment.posted_at} is_past={true}/></small>
      </div>
      <p class="written">{comment.text}</p>
    </div>
    if comment.may_remove {
      <button
        class="ghost icon small"
        aria-label="Remove {isolated(comment.author)}'s comment"
        on.click={await remove()}
      >
        <Icon name={icons.trash}/>
      </button>
    }
  </li>
}
