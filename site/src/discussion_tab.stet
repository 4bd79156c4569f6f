// The posts, with each later detail shown at the point in the talk where it was added.
import avatar { Avatar }
import drafts
import editing { Draft }
import icons { Icon }
import widgets/dialog
import widgets/relative_time { RelativeTime }
import ../../src/discussion
import ../../src/room { Post, Room }
import ../../src/threads { Heading }
import ./detail_tag { DetailTag }
import ./timeline
import ./typed_text { contained }

pub view DiscussionTab(heading: Heading, room: Room) {
  if room.posts.is_empty() { <p class="empty">"Nobody has posted yet."</p> }
  <ol class="talk">
    for event in timeline.events(room) {
      match event.step {
        :posted(post) => <PostRow thread_id={heading.id} post={post}/>
        :added(witness, later) => <li class="remembered">
          "{contained(witness.name)} remembered "
          <DetailTag detail={later.detail} kind={:later}/>
        </li>
        :answered(_) => {}
      }
    }
  </ol>
  if heading.is_closed {
    <p class="alert">"A coordinator has closed this discussion."</p>
  } else {
    <PostForm thread_id={heading.id} is_witness={room.witnesses.any(it => it.id == room.my_id)}/>
  }
}

view PostRow(thread_id: Text, post: Post) {
  <li class="post">
    <Avatar name={post.author}/>
    <div>
      <header class="byline">
        <h3>{contained(post.author)}</h3>
        if post.is_by_coordinator { <span class="badge primary">"Coordinator"</span> }
        <small class="muted"><RelativeTime at={post.at} is_past={true}/></small>
        if post.may_remove {
          <button
            class="ghost icon small"
            aria-label="Remove post {post.position + 1}"
            on.click={
              is_sure = await dialog.confirm(
                "Remove this post by {contained(post.author)}?",
                detail: "Nobody will be able to read it again.",
                accept: "Remove",
                is_destructive: true,
              )

              if is_sure { await Server.discussion.remove(thread_id, post.position) }
            }
          >
            <Icon name={icons.trash_2}/>
          </button>
        }
      </header>
      <p class="words" class.muted={post.text is none}>{post.text else "This post was removed."}</p>
    </div>
  </li>
}

view PostForm(thread_id: Text, is_witness: Bool) {
  var draft = Draft<discussion.PostText>.blank()

  <form
    edits={edit @draft}
    key={thread_id}
    on.submit={
      await Server.discussion.post(thread_id, form)
      form.reset()
    }
  >
    <div>
      <label>"Join the discussion" <textarea value={edit @draft} required></textarea></label>
    </div>
    if is_witness {
      <small class="muted">
        "Posts aren't counted. If you've remembered something, use “Add a detail” too."
      </small>
    }
    <drafts.Autosave name="post"/>
    <div><button class="primary">"Post"</button></div>
  </form>
}
