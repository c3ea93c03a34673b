// Threads and their posts.
part of state

pub type Title = Text where not it.is_blank() and it.size <= 500, "must be 1 to 500 bytes"
pub data Thread { title: Title, topics: Topics }

pub type PostText = Text where not it.is_blank() and it.size <= 40_000, "must be 1 to 40,000 bytes"
pub data Post { author: Text, at: Moment, text: PostText }
pub data PostIndexes { thread_and_author: store.Index<(Text, Text)>, author: store.Index<Text> }

// Roughly what a post stores beside its text, so that the quota limits short posts too.
const post_overhead_bytes = 2_000

pub PostIndexes is store.Indexes<(Text, Text), Post> {
  fn add_keys(edit self, key: (Text, Text), post: Post) {
    @thread_and_author.add((key.0, post.author))
    @author.add_amount(post.author, post.text.size + post_overhead_bytes)
  }
}

pub fn State.thread_of(self, request: Request) -> Thread {
  @threads.get(request.thread) else panic("threads are never removed")
}

pub fn State.posted_at(self, thread: Str, post: Str) -> Moment {
  @posts.read((thread, post), found => found.at) else panic("posts are never removed")
}

// How much of the store one person's posts may take.
const post_quota_bytes = 100_000_000

fn guard_posts(before: State, after: State, edit tx: Tx) {
  posts_are_signed = after.posts.all_changes(before.posts, ((thread, _), was, post) => {
    was is none and after.threads.has(thread) and post?.author == tx.user_id
  })

  tx.guard_rule("a post is added to a thread by its author, and never changes", posts_are_signed)

  tx.guard_rule(
    "a person's posts take at most 100 MB",
    after.posts.sum_by(it => it.author, tx.user_id) <= post_quota_bytes,
    message: "You've used up your space for posts.",
  )
}
